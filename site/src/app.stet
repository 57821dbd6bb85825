import widgets/tooltips
import ./rules/search
import ./views/results { Results }

const request = search.example.request() catch _ { panic("the example is complete") }

view Page() {
  <div class="app dark">
    <header class="masthead">
      <span class="wordmark">"Clips We Can "<span class="lamp">"Air"</span></span>
    </header>
    <main><Results words={search.example.words} request={request}/></main>
    <tooltips.Tooltips/>
  </div>
}
