import icons { Icon }
import widgets/toasts
import widgets/tooltips
import ./agreement_list
import ./cut_list
import ./desk
import ./search_notice
import ./trims
import ./views/clip_page { ClipPage }
import ./views/cuts_page { CutsPage }
import ./views/register_page { RegisterPage }
import ./views/results { Results }
import ./views/search_form { SearchForm }

view Page() {
  // On a phone, the search folds away so that the results come first.
  var is_search_open = false

  <div class="app dark">
    <header class="masthead">
      <span class="wordmark">"Clips We Can "<span class="lamp">"Air"</span></span>
      <p class="muted wide-only">"A made-up archive, searched down to the seconds you may show"</p>
      <div class="row">
        <a class="button" href={desk.link("agreements")}>
          <Icon name={icons.file_pen_line}/>"Agreements ({agreement_list.entries.size})"
        </a>
        <a class="button" href={desk.link("cuts")}>
          <Icon name={icons.clapperboard}/>"Cut list ({cut_list.entries.size})"
        </a>
      </div>
    </header>
    <aside class="search" class.open={@is_search_open} aria-label="Search">
      <button
        class="unfold"
        aria-expanded={@is_search_open}
        on.click={@is_search_open = not @is_search_open}
      >
        <Icon name={icons.sliders_horizontal}/>
        if @is_search_open { "Hide the search" } else { "Change the search" }
      </button>
      <SearchForm/>
    </aside>
    <main><Screen/></main>
    <tooltips.Tooltips/>
    <toasts.ToastList/>
  </div>
}

view Screen() {
  live opened = trims.read_page(desk.page, agreement_list.clips)

  if agreement_list.is_unreadable {
    <div class="alert warning" role="alert">
      <p><b>"Your recorded agreements couldn’t be read"</b>", so none of them counts."</p>
    </div>
  }
  if desk.status is :unfinished(problem) {
    <header class="lead" role="status">
      <h1>{problem.advice}</h1>
      <p class="purpose">"Nothing counts as cleared until the search is complete."</p>
      if desk.is_from_link {
        <p>"This link doesn’t hold a whole search. It may have been cut off or damaged."</p>
      }
    </header>
  }
  if @opened is some((clip, linked)) {
    <ClipPage key={clip.id} clip={clip} linked={linked}/>
  } else if desk.page == "agreements" {
    <RegisterPage/>
  } else if desk.request is some(request) {
    if desk.page == "cuts" {
      <CutsPage request={request}/>
    } else {
      <Results words={desk.asked.words} request={request}/>
    }
  }
}
