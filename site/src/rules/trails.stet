// The search that a tab last showed, and the one that Back or Forward took away.
import json { Json }
import ./rights { Country, Outlet }
import ./search { Search }

pub data Trail { shown: Search? = none, lost: Search? = none }
pub Trail is Json

pub fn Trail.move_to(edit self, next: Search, is_by_history: Bool) {
  claim @shown == next

  // Back and Forward can't change what's being cleared unnoticed.
  claim if is_by_history and old @shown is some(before) and @lost != before {
    before.seconds == next.seconds and every country: Country {
      every outlet: Outlet {
        every day: Int {
          before.asks_for(country, outlet, day) == next.asks_for(country, outlet, day)
        }
      }
    }
  }

  if @shown is some(before) and before.with_words(next.words) != next {
    @lost = if is_by_history { before } else { none }
  }

  @shown = next
}
