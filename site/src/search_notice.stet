// Says so when Back or Forward changes the search, and offers to put it back.
import browser
import router
import storage
import widgets/toasts
import ./desk
import ./rules/dates { Dates }
import ./rules/search { Search }
import ./rules/trails { Trail }
import ./wording

// It's saved for the tab, since Back can cross from one load of the page to another.
live trail = storage.slot("trail", Trail {}, area: :tab, shows_notice: false)
live lost = @trail.value.lost
live changes = @lost.map(before => differences(before, desk.asked).join(" "))

fn note_move(is_by_history: Bool) {
  next = desk.asked
  @trail.change(it => it.move_to(next, is_by_history))
}

task follow_address {
  restart on desk.asked

  is_another = @trail.value.shown is some(shown) and shown != desk.asked
  note_move(is_another and has_come_by_history())
}

fn has_come_by_history() -> Bool {
  if router.arrival != :loaded { return router.arrival == :back_forward }
  window.performance.get_entries_by_type("navigation")
    .any(it => it.as<PerformanceNavigationTiming>()?.type == :back_forward)
}

// Back can also wake a page that the browser had put aside, and then its address doesn't change.
task follow_waking {
  loop {
    await Window.wait_for(["pageshow"])
    note_move(true)
  }
}

task offer {
  restart on @lost, @changes

  (some(before), some(listed)) = (@lost, @changes) else return
  text = "The search has changed. {listed}"
  if await toasts.show_with_button(text, "Keep my search", kind: :warning, duration: 0s) {
    desk.ask(before.with_words(desk.asked.words))
  } else {
    @trail.change(it => it.lost = none)
  }
}

// A sentence for each way that two searches differ, other than their words.
fn differences(before: Search, after: Search) -> List<Text> {
  var said = List<Text>()
  if before.seconds != after.seconds {
    said.push("The seconds are now {or_blank(after.seconds)}, and were {or_blank(before.seconds)}.")
  }

  said += only_in(before, after, "no longer") + only_in(after, before, "now")
  if before.dates != after.dates {
    said.push("The dates are now {ends(after.dates)}, and were {ends(before.dates)}.")
  }

  for booking in after.bookings {
    label = booking.outlet.label
    match (before.booking(booking.outlet)?.own_dates, booking.own_dates) {
      (some(was), some(now)) if was != now =>
        said.push("{label}’s own dates are now {ends(now)}, and were {ends(was)}.")
      (some(was), none) => said.push("{label} no longer has its own dates, {ends(was)}.")
      (none, some(now)) => said.push("{label} now has its own dates, {ends(now)}.")
      else => {}
    }
  }

  said
}

// A sentence for the countries and outlets that just the first search has, if there are any.
fn only_in(one: Search, other: Search, when: Str) -> List<Text> {
  countries = one.countries.filter(it => not other.countries.has(it))
  outlets = one.bookings.map(it => it.outlet).filter(it => other.booking(it) is none)
  names = countries.map(it => Text(it.label)) + outlets.map(it => Text(it.label))
  if names.is_empty() { return [] }
  ["{wording.series(names)} {if names.size == 1 { "is" } else { "are" }} {when} in it."]
}

fn ends(dates: Dates) -> Text {
  [dates.first, dates.last]
    .map(it => it.map(date => wording.day(date.day_number())) else "blank")
    .join(" to ")
}

fn or_blank(text: Str) -> Text {
  if text == "" { "blank" } else { text }
}
