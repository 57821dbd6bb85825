// The shortlist, and the clips that missed it.
import ../agreement_list
import ../rules/clearance { Request }
import ../rules/shortlist { Finding, Group }
import ../desk
import ../rules/search { Search }
import ../wording
import ./card { Card }
import ./lead { Purpose }
import ./strip

table heading(group: Group) -> (Str, Str) {
  :ready     => ("Ready to air", "Long enough, sound and all.")
  :if_muted  => ("Ready if muted", "Only the sound is in the way.")
  :near_miss => ("Near misses", "One or two permissions away.")
  :far_off   => ("Out of reach", "Too short, or three or more permissions away.")
}

pub view Results(words: Str, request: Request) {
  live findings = shortlist.find(agreement_list.clips, words, request)

  <header class="lead">
    <h1 aria-live="polite">{headline(@findings, request)}</h1>
    <Purpose request={request}/>
    if @findings.is_empty() {
      <button on.click={desk.ask(Search { ..desk.asked, words: "" })}>
        "Search the whole archive"
      </button>
    } else {
      <div class="overview"><Tally findings={@findings}/><strip.Legend/></div>
    }
  </header>
  for group in Group.all {
    members = @findings.filter(it => it.group() == group)
    if members.is_empty() { continue }
    (title, meaning) = heading(group)
    <section class="group group-{group.name}" id="group-{group.name}">
      <header>
        <h2>"{title} "<span class="count">{members.size}</span></h2>
        <p>{meaning}</p>
      </header>
      for finding in members key finding.clip.id { <Card finding={finding} request={request}/> }
    </section>
  }
}

// The later groups are below the fold, so each has a link at the top.
view Tally(findings: [Finding]) {
  <div class="jumps">
    for group in Group.all {
      size = findings.count(it => it.group() == group)
      if size == 0 { continue }
      <a class="button small group-{group.name}" href="#group-{group.name}">
        "{heading(group).0} "<b class="count">{size}</b>
      </a>
    }
  </div>
}

fn headline(findings: [Finding], request: Request) -> Text {
  if findings.is_empty() { return "No clips match those words" }
  ready = findings.count(it => it.group() == :ready)
  total = findings.size.with_noun("clip", "clips")
  verb = if ready == 1 or findings.size == 1 { "has" } else { "have" }
  "{ready} of {total} {verb} {wording.seconds(request.seconds)} you can air"
}
