# Reviews

## 8 January 2027, at a19e677

I found three bugs, of which only the first can do harm, and no fault in the clearance rule. Everything here was seen on the released site in Chromium, with nothing saved unless it says so.

### Bugs, worst first

1. **An agreement with a two-digit year clears days before it starts.**
   - Input: open `/?page=reykjavik`, and press "Record an agreement". Give a reference and a licensor. In First day, type 1 October 2027 with the year as `27` (the keys `100127`, where the month comes first). Leave Last day at 29 Feb 2028, tick Signed, and save.
   - Right answer: a refusal, or "Not cleared". The search starts on 1 March 2027, seven months before the agreement. With the year typed as `2027`, the page says that Iceland is missing from 1 Mar to 30 Sep 2027.
   - What it did: it took the year 27, and said "Cleared to air". The cut can be kept, and the sheet says Cleared and cites the agreement. The only sign is `0027` in the field before saving. After that, the material's table says "1 Oct 27", and the register says "from 1 Oct 27 to 29 Feb 2028", which anyone checking it would read as 2027.
2. **Leaving out an apostrophe or a hyphen finds nothing.**
   - Input: search for `ferrymans reel`, or `aurora timelapse`.
   - Right answer: "A fiddler on the pier", which has "Ferryman’s Reel", and "Northern lights over the lake", which has "Aurora time-lapse". README.md says that punctuation doesn't count, and both are found when it's typed.
   - What it did: "No clips match those words".
3. **The switch stays on when what's saved of it can't be read.** This takes damage to storage, and no time that it gives is wrong.
   - Input: keep a cut, and turn on "Spare seconds for dissolves". From another tab, change its saved value (the key that ends in `/spare`) from `true` to `tr`.
   - Right answer: it goes off, as README.md says. Damaged cuts and agreements are noticed at once.
   - What it did: the list went on giving spare seconds until a reload.

### For the owner to decide

These could hurt a user, but are deliberate, or could fairly be wanted.

- **Should the list say why a cut has no spare seconds?** All five clips that the opening search shortlists open on a cut that gets none, since it fills its cleared stretch. The list doesn't tell the edge of a clip from a missing permission. A producer who then adds two seconds by hand, as she used to, takes the wharf's 0:14–0:46 into the Herring Waltz and the fishmonger.
- **Should a cut that hasn't been trimmed go in the address?** Open `/?page=bergen&on=tv`, and tick Streaming. It says "0:00–0:46, Not cleared". The same address, reloaded, says "0:14–0:46, Cleared to air". So a colleague who's sent the link gets the opposite verdict, on other seconds.
- **Should a damaged short link be refused?** `/?in=NO&amp;on=cinema` gives 4 clips, for television and streaming, where `/?in=NO&on=cinema` gives 2. In a full link, a last day that's changed from 29 to 28 February gives 4 clips and not 3. Only the "For …" line shows either.
- **Should the calendar show agreements that share days?** On Copenhagen, record a signed year of streaming as A1 for 0:00–0:10, and as A2 for 0:10–0:20. The calendar for 0:00–0:20 shows A2 alone, as if it were enough. The table under it lists both.
- **Should Enter save an agreement while its country field holds text that matches nothing?** Type `Tyskland` there and press Enter. The form saves and closes without that country, and doesn't say so.
- **Should Undo keep the cuts' order, whichever is undone first?** From cuts A B C D E, remove B and then C, and undo the older removal first. The list becomes A C B D E. The register keeps its order.
- **Should every smaller search be offered?** README.md's Midsummer case is as it says. The producer is offered a year less, or two seconds, when dropping the Faroe Islands would give her ten.

### What I tried

- The proved rules, against a model of my own that looks up each second and day. I drew 120 searches, each with its own register and cut list, with dates at the edges of agreements. All 2,160 cards, 697 smaller searches and 5,900 rows of the sheet agreed, and so did the list's spare seconds.
- Dates and numbers typed key by key, the years 0 and 9999, huge lengths, damaged links, and Nordic letters. References with quotes, commas, formulas and odd spaces. Times that overflow.
- Double clicks on Save, Add and Remove. Editing and removing in a sorted table, several Undos, and two tabs editing one agreement. An agreement whose material has another title. A cut list on a phone.
- Saved cuts and agreements that were cut short and then put back. Full storage, where the page says that it couldn't save. Killing the browser, which lost no cut, agreement or switch.
- Size. With 52 one-day agreements on one material, all for the same seconds, the results for every country and outlet take under a second. With 100, each for different seconds, they take 12 s, and a list and sheet of 300 cuts of that clip take 70 s. I don't count that as a register that a producer would have.
