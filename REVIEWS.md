# Reviews

## 8 January 2027, at a19e677

I found three bugs, of which only the first can do harm, and no fault in the clearance rule. Everything here was seen on the released site in Chromium, with nothing saved unless it says so.

### Bugs, worst first

1. **An agreement with a two-digit year clears days before it starts.**
   - Input: open `/?page=reykjavik`, and press "Record an agreement". Give a reference and a licensor. In First day, type 1 October 2027 with the year as `27` (the keys `100127`, where the month comes first). Leave Last day at 29 Feb 2028, tick Signed, and save.
   - Right answer: a refusal, or "Not cleared". The search starts on 1 March 2027, seven months before the agreement. With the year typed as `2027`, the page says that Iceland is missing from 1 Mar to 30 Sep 2027.
   - What it did: it took the year 27, and said "Cleared to air". The cut can be kept, and the sheet says Cleared and cites the agreement. The only sign is `0027` in the field before saving. After that, the material's table says "1 Oct 27", and the register says "from 1 Oct 27 to 29 Feb 2028", which anyone checking it would read as 2027.
2. **Leaving out an apostrophe or a hyphen finds nothing.**
   - Input: search for `ferrymans reel`, or `aurora timelapse`.
   - Right answer: "A fiddler on the pier", which has "Ferryman’s Reel", and "Northern lights over the lake", which has "Aurora time-lapse". README.md says that punctuation doesn't count, and both are found when it's typed.
   - What it did: "No clips match those words".
3. **The switch stays on when what's saved of it can't be read.** This takes damage to storage, and no time that it gives is wrong.
   - Input: keep a cut, and turn on "Spare seconds for dissolves". From another tab, change its saved value (the key that ends in `/spare`) from `true` to `tr`.
   - Right answer: it goes off, as README.md says. Damaged cuts and agreements are noticed at once.
   - What it did: the list went on giving spare seconds until a reload.

### For the owner to decide

These could hurt a user, but are deliberate, or could fairly be wanted.

- **Should the list say why a cut has no spare seconds?** All five clips that the opening search shortlists open on a cut that gets none, since it fills its cleared stretch. The list doesn't tell the edge of a clip from a missing permission. A producer who then adds two seconds by hand, as she used to, takes the wharf's 0:14–0:46 into the Herring Waltz and the fishmonger.
- **Should a cut that hasn't been trimmed go in the address?** Open `/?page=bergen&on=tv`, and tick Streaming. It says "0:00–0:46, Not cleared". The same address, reloaded, says "0:14–0:46, Cleared to air". So a colleague who's sent the link gets the opposite verdict, on other seconds.
- **Should a damaged short link be refused?** `/?in=NO&amp;on=cinema` gives 4 clips, for television and streaming, where `/?in=NO&on=cinema` gives 2. In a full link, a last day that's changed from 29 to 28 February gives 4 clips and not 3. Only the "For …" line shows either.
- **Should the calendar show agreements that share days?** On Copenhagen, record a signed year of streaming as A1 for 0:00–0:10, and as A2 for 0:10–0:20. The calendar for 0:00–0:20 shows A2 alone, as if it were enough. The table under it lists both.
- **Should Enter save an agreement while its country field holds text that matches nothing?** Type `Tyskland` there and press Enter. The form saves and closes without that country, and doesn't say so.
- **Should Undo keep the cuts' order, whichever is undone first?** From cuts A B C D E, remove B and then C, and undo the older removal first. The list becomes A C B D E. The register keeps its order.
- **Should every smaller search be offered?** README.md's Midsummer case is as it says. The producer is offered a year less, or two seconds, when dropping the Faroe Islands would give her ten.

### What I tried

- The proved rules, against a model of my own that looks up each second and day. I drew 120 searches, each with its own register and cut list, with dates at the edges of agreements. All 2,160 cards, 697 smaller searches and 5,900 rows of the sheet agreed, and so did the list's spare seconds.
- Dates and numbers typed key by key, the years 0 and 9999, huge lengths, damaged links, and Nordic letters. References with quotes, commas, formulas and odd spaces. Times that overflow.
- Double clicks on Save, Add and Remove. Editing and removing in a sorted table, several Undos, and two tabs editing one agreement. An agreement whose material has another title. A cut list on a phone.
- Saved cuts and agreements that were cut short and then put back. Full storage, where the page says that it couldn't save. Killing the browser, which lost no cut, agreement or switch.
- Size. With 52 one-day agreements on one material, all for the same seconds, the results for every country and outlet take under a second. With 100, each for different seconds, they take 12 s, and a list and sheet of 300 cuts of that clip take 70 s. I don't count that as a register that a producer would have.

## 8 January 2027, again, at 63f8209

I looked where the review above didn't: a clip's screen, the country field, touch, and the browser's history. I found three small bugs, all in the controls, and no wrong verdict for the search and cut that were on screen. The code hasn't changed, so that review's bugs and questions are still open. Everything here was seen on the released site in Chromium.

### Bugs, worst first

1. **Typing "Den" and pressing Enter adds Sweden.**
   - Input: open `/?in=FI&on=streaming`, type `Den` in the country field, and press Enter.
   - Right answer: Denmark, whose name begins that way. "First ship through the ice" is then ready only if muted, as it is after `Denm`.
   - What it did: it listed Sweden first, added it, and called that clip ready to air with its music, which has no streaming permission in Denmark. The agreement form does the same: on `/?in=NO&page=saimaa`, `Den` and Enter twice saved a signed agreement for Norway and Sweden. Both do show Sweden, so a producer who looks will notice.
2. **Scrolling on a phone trims the cut.**
   - Input: with touch emulated on a screen 390 pixels wide, open "Morning at the old wharf". Swipe straight up to reach the verdict, starting in the middle of the Trim line, away from both handles.
   - Right answer: the page scrolls, and the cut stays at 0:14–0:46, since the finger never moved sideways.
   - What it did: the page scrolled, and the cut became 0:14–0:31, "Cleared, but 3 s short". From near the line's right end it became 0:14–0:58, "Not cleared". Back leaves the clip, so it doesn't undo the trim.
3. **A country's name with a space after it isn't found.** A phone's keyboard often adds one.
   - Input: type `Germany` and a space in the country field, and press Enter.
   - Right answer: Germany is added. The words, a reference and a licensor all allow outer spaces.
   - What it did: it said "No matches", and went on clearing clips without Germany.

### For the owner to decide

- **Should Back undo a change to the search?** Keep the opening cut of "Night shift at the container port", go to the cut list, and add Germany. It says "0 of 1 cut cleared". Press Back to trim the cut, and Germany has gone: the clip says "Cleared to air", and the list and the sheet then say Cleared too. Only the form and the "For …" line show why.
- **Should "All Nordic" drop the other countries?** With Norway and Germany chosen, it gives the seven Nordic countries and takes Germany away. A producer may have meant to add them.
- **Should the agreement form ask before it's thrown away?** Back or Escape loses what was typed, and Forward doesn't bring it back. A click outside the form is already guarded against.
- **Should every failed save be reported?** With storage full or blocked, the first cut and the first agreement each bring a notice. Once that's dismissed, more are taken with no notice, and the register still says "They’re kept in this browser".
- **Should playing follow a new trim?** On `/?page=0_20_kept_bergen`, press Play and then "Longest cleared stretch". The cut becomes 0:14–0:46, but it plays on through the uncleared seconds before that. The lamp does say that they aren't cleared.

### What I tried

- A clip's screen, against a model of my own that looks up each second and day. I drew 130 screens, each with its own search, register, trim and sound. The verdict, the lamp at every second, the tracks, 387 tabs of permissions, 1,703 calendar lines, 160 letters and 54 agreements saved as the form offered them all agreed.
- Hundreds of quick changes by a held key or a dragged handle, after which the address caught up. Back and Forward through the results' links, and a search that's made unfinished and then finished while a clip is open.
- A tab that was frozen, or left and returned to by Back, while another removed or restored an agreement. Both caught up. Two tabs that keep a cut within 5 ms of each other lose one of the two, but not at 20 ms, so I don't count that.
- Cuts saved by the build before 0f3849e, which carry over and stay removed. Storage that's full and then freed, which lost nothing. Two far-off time zones.
- Removing the only row of a table's last page, eight Undos on offer at once, Undo while the form is open, holding Enter on Remove, and double clicks on a country's × and on a smaller search.
- Invisible and control characters in a reference or a licensor, which leave the register readable. An empty trim at a clip's end, copying the letter, and widths from 320 to 900 pixels.
