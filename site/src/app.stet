import widgets/tooltips
import ./archive/archive
import ./desk
import ./views/clip_page { ClipPage }
import ./views/results { Results }
import ./views/search_form { SearchForm }

view Page() {
  <div class="app dark">
    <header class="masthead">
      <span class="wordmark">"Clips We Can "<span class="lamp">"Air"</span></span>
    </header>
    <aside class="search" aria-label="Search"><SearchForm/></aside>
    <main><Screen/></main>
    <tooltips.Tooltips/>
  </div>
}

view Screen() {
  live opened = archive.find(desk.page)

  if desk.status is :unfinished(problem) {
    <header class="lead" role="status">
      <h1>{problem.advice}</h1>
      <p class="purpose">"Nothing counts as cleared until the search is complete."</p>
    </header>
  }
  if @opened is some(clip) {
    <ClipPage key={clip.id} clip={clip}/>
  } else if desk.request is some(request) {
    <Results words={desk.asked.words} request={request}/>
  }
}
