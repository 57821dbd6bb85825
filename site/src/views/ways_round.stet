// Links that open a clip under a smaller search, which it does satisfy. Back undoes them.
import ../address
import ../desk
import ../rules/clips { Clip }
import ../rules/compromises { Compromise }
import ../wording

pub view WaysRound(clip: Clip) {
  live ways = compromises.find(clip, desk.asked)

  if @ways.is_empty() { return }
  <p class="ways">
    "To air it as it is:"
    for i, way in @ways key i {
      <a class="button small" href={address.link(way.apply_to(desk.asked), clip.id)}>
        {label(way)}
      </a>
    }
  </p>
}

fn label(way: Compromise) -> Text {
  match way {
    :drop_countries(countries) => "Drop {wording.country_names(countries)}"
    :drop_outlets(outlets) => "Drop {wording.outlet_names(outlets)}"
    :end_by(date) => "End by {wording.day(date.day_number())}"
    :wait_until(date) => "Wait until {wording.day(date.day_number())}"
    :shorten(seconds) => "Settle for {seconds} s"
  }
}
