// Says so when Back or Forward changes the search, and offers to put it back.
import browser
import router
import storage
import widgets/toasts
import ./desk
import ./rules/trails { Trail }
import ./wording

// It's saved for the tab, since Back can cross from one load of the page to another.
live trail = storage.slot("trail", Trail {}, area: :tab, shows_notice: false)
live lost = @trail.value.lost
live changes = @lost.map(before => wording.changes(before, desk.asked).join(" "))

fn note_move(is_by_history: Bool) {
  next = desk.asked
  @trail.change(it => it.move_to(next, is_by_history))
}

task follow_address {
  restart on desk.asked

  is_another = @trail.value.shown is some(shown) and shown != desk.asked
  note_move(is_another and has_come_by_history())
}

fn has_come_by_history() -> Bool {
  if router.arrival != :loaded { return router.arrival == :back_forward }
  window.performance.get_entries_by_type("navigation")
    .any(it => it.as<PerformanceNavigationTiming>()?.type == :back_forward)
}

// Back can also wake a page that the browser had put aside, and then its address doesn't change.
task follow_waking {
  loop {
    await Window.wait_for(["pageshow"])
    note_move(true)
  }
}

task offer {
  restart on @lost, @changes

  (some(before), some(listed)) = (@lost, @changes) else return
  text = "The search has changed. {listed}"
  if await toasts.show_with_button(text, "Keep my search", kind: :warning, duration: 0s) {
    desk.ask(before.with_words(desk.asked.words))
  } else {
    @trail.change(it => it.lost = none)
  }
}
