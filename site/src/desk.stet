// The producer's search. It's kept only in the address, so a reload or a shared link brings it
// back.
import router
import ./address
import ./rules/clearance { Request }
import ./rules/search { Problem, Search }

pub type Status = complete(Request) | unfinished(Problem)

pub live asked = address.read(name => router.query(name))
pub live status = status_of(@asked)
pub live page = router.query("page") else ""

fn status_of(entered: Search) -> Status {
  :complete(entered.request() catch problem { return :unfinished(problem) })
}

pub fn ask(next: Search) { router.replace(address.link(next, @page)) }
