// One clip, opened to be trimmed.
import icons { Icon }
import widgets/range_slider { Range }
import ../desk
import ../rules/clips { Clip, Sound }
import ../rules/cuts
import ./cut_panel { CutPanel }
import ./monitor { Monitor }
import ./permissions { Permissions }
import ./results { Purpose }
import ./timeline { Timeline }

// The trim is kept here, so that it lasts while the search is half typed.
pub view ClipPage(clip: Clip) {
  live suggested = cuts.suggest(clip, desk.request)
  var trim = Range { low: @suggested.span.from, high: @suggested.span.to }
  var sound: Sound = @suggested.sound
  var time = F64(@suggested.span.from)

  request = desk.request else return

  <header class="lead">
    <a class="back" href={desk.link("")}><Icon name={icons.arrow_left}/>"All results"</a>
    <h1 tabindex="-1" autofocus={desk.has_just_moved}>
      "{clip.title} "<small>"{clip.place} · {clip.year}"</small>
    </h1>
    <Purpose request={request}/>
  </header>
  <div class="suite">
    <Monitor clip={clip} request={request} sound={@sound} trim={@trim} time={edit @time}/>
    <CutPanel clip={clip} request={request} trim={edit @trim} sound={edit @sound}/>
    <Timeline clip={clip} request={request} sound={@sound} time={@time} trim={edit @trim}/>
  </div>
  <Permissions clip={clip} request={request}/>
}
