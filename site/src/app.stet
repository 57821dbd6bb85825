import widgets/tooltips
import ./desk
import ./views/results { Results }
import ./views/search_form { SearchForm }

view Page() {
  <div class="app dark">
    <header class="masthead">
      <span class="wordmark">"Clips We Can "<span class="lamp">"Air"</span></span>
    </header>
    <aside class="search" aria-label="Search"><SearchForm/></aside>
    <main>
      match desk.status {
        :complete(request) => <Results words={desk.asked.words} request={request}/>
        :unfinished(problem) => {
          <header class="lead" role="status">
            <h1>{problem.advice}</h1>
            <p class="purpose">"Nothing counts as cleared until the search is complete."</p>
          </header>
        }
      }
    </main>
    <tooltips.Tooltips/>
  </div>
}
