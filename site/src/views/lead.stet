// The parts of the header that a screen begins with.
import icons { Icon }
import ../desk
import ../rules/clearance { Request }
import ../wording

// The way back from a screen other than the results, and its heading, which takes the focus.
pub view ScreenTitle(children: view()) {
  <a class="back" href={desk.link("")}><Icon name={icons.arrow_left}/>"All results"</a>
  <h1 tabindex="-1" autofocus={desk.has_just_moved}>children()</h1>
}

pub view Purpose(request: Request) {
  <p class="purpose">"For {wording.showings(request.showings).join("; and for ")}."</p>
}
