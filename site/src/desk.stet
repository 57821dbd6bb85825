// The producer's search. It's kept only in the address, so a reload or a shared link brings it
// back.
import router
import ./address
import ./rules/clearance { Request }
import ./rules/problems { Problem }
import ./rules/search { Search }

pub type Status = complete(Request) | unfinished(Problem)

pub live asked = address.read(router.url)
pub live status = status_of(@asked)
pub live request: Request? = if @status is :complete(complete) { complete } else { none }
pub live page = router.query("page") else ""

// A screen takes the focus when a link leads to it, but not while the search is being typed.
pub live has_just_moved = router.arrival == :pushed

// Whether the search is still as it came from outside the page.
pub live is_from_link = router.arrival == :loaded

fn status_of(entered: Search) -> Status {
  :complete(entered.request() catch problem { return :unfinished(problem) })
}

pub fn ask(next: Search) { router.replace(address.link(next, @page)) }

pub fn rename_page(name: Str) { router.replace(link(name)) }

// New words would change nothing on the other screens, so they lead to the results. Back returns.
pub fn look_for(words: Str) {
  results = address.link(Search { ..@asked, words }, "")
  if @page == "" { router.replace(results) } else { router.step(results) }
}

// A link to another screen that keeps the search.
pub fn link(to: Str) -> Href { address.link(@asked, to) }
