# Clips We Can Air

A search of a broadcast archive that goes by where, when and how the footage may be shown, down to the second. The archive, its people and its agreements are made up. The clips are drawings, and their sound is shown as a caption.

It's a web page with no server, written in Stet. Stet's pages are experimental, and this one has only been tried in Chromium.

    stet run --watch    # serves the page, and needs Node 22.15 or later
    stet test           # runs the tests, some of which need Chromium
    stet prove          # proves the claims
    stet release        # writes the site to site/dist

## Using it

1. **Say what you need:** words, seconds, countries, outlets and dates. An outlet can have its own dates, as for one night of television beside a year of streaming. The page opens on twenty seconds of harbor footage, for the year from 1 March 2027. The search is in the address, so you can share it.
2. **Read the shortlist.** A clip is ready, ready if muted, a near miss or out of reach. A miss names the material that blocks it, with the countries, outlets and days that it lacks. It may offer a smaller search that works, such as "Drop Iceland".
3. **Open a clip** to play, trim and mute it. A trim that you make goes in the address too. A calendar shows how each layer's agreements fit together, and you can copy a letter that asks for what's missing.
4. **Record the answer** as an agreement on that material. It counts once it's signed. "Agreements" opens the register, where each can be edited or removed.
5. **Keep cleared cuts** in a list, which is saved in your browser. Each opens as it was kept. The list downloads as a clearance sheet in CSV. "Spare seconds for dissolves" gives the editor a little more at each end.

## The rules

From the brief:

- A second is cleared only if everything in it is permitted for every requested country, outlet and day. Several agreements may share the job.
- A one-day gap between agreements is a gap.
- Material with no recorded permission isn't cleared.

Where the brief is silent:

- Each word has to be somewhere in a clip's title, place, year, keywords or material, even inside a longer word. Case, accents and punctuation don't count, and every clip matches "footage". A hyphen or an apostrophe inside a word may be typed or left out, but words that have a space between them in the archive aren't run together.
- A country is found by the start of its name, whatever the case, in the search and in an agreement. Enter adds the first that's offered.
- A term includes both its first day and its last. A cut at 0:14–0:46 is 32 seconds long, and stops just before 0:46.
- A swipe that scrolls the page never changes the cut, wherever it starts. A finger on the Trim line trims once it has moved sideways, or when it lifts from a tap.
- Muting removes music, voices off camera and location sound. Someone who performs on camera can still be seen, and still needs permission.
- A second with no footage logged isn't cleared. Nor is anything while the search lacks a length, a country, an outlet or valid dates.
- A first or last day before 1900 leaves the search unfinished, and its century is never guessed. That goes for an outlet's own dates, and for the search's even while every outlet has its own.
- A field of a link that can't be read in full is left blank, so `in=NO.XX` clears nothing. The same goes for a field or an outlet that's given twice in different ways.
- The page's own links begin with the words, `q`, and give every field. So a link that has `q` and lacks another field has been damaged, and only its words are kept. In a short link with no `q`, such as `/?in=NO`, the other fields are as in the opening search.
- "One permission" is one piece of material, however many gaps it has. A near miss has a window of the wanted length that one or two permissions would clear, with its sound or muted.
- A miss is counted muted if some window needs fewer permissions muted than any needs with sound. On a tie it keeps its sound. Between windows with equally few blockers, it takes the fewest days missing, and then the earliest.
- A muted miss marks its muted window, lists just what blocks that, and opens there muted. Its card also says what it would need with sound.
- Misses are ordered by fewest permissions, then with sound before muted, then by fewest days missing.
- Saved cuts are judged by the present search, and not by the one that found them.
- A saved cut whose clip has left the archive keeps its place, under the name that it was saved with and with no link. It counts as a cut that isn't cleared, has one NOT CLEARED row on the sheet, and can be removed like any other.
- If any part of the saved list can't be read, the cut list says so and shows no cuts. Only keeping a cut replaces what's saved, and that starts a new list. Until then, an Undo that's still on offer does nothing.
- An outlet can have its own dates, and forgets them when it's unticked.
- A term's button, such as "1 year", looks chosen while the dates span just that term.

For Back and Forward:

- They restore the search that goes with the address. If that changes the seconds, countries, outlets or dates, a notice says "The search has changed" and names what differs. That includes an outlet's own dates, and going back from a link that was pasted into the same tab.
- "Keep my search" puts back those that you had just before the move. The screen, the trim and the words stay as they are.
- The notice stays in view, even after a reload, until it's used or dismissed, or the seconds, countries, outlets or dates change again. Words neither bring it nor end it.

For agreements that you record:

- One clears nothing until it's signed, and nothing beyond its own material in that clip, its seconds, countries, outlets and days. The archive's own cover all of their material, and can't be changed.
- Recording one never blocks a second that was cleared, and removing it leaves every answer as if it had never been recorded.
- Agreements piece together second by second. In a window or a cut, material lacks a country, outlet and day if any of its seconds there lacks it. It's still one permission.
- The Permissions section, its calendar and the letter go by the material's seconds in the present cut, muted or not, or by all its seconds if it has none there. The calendar draws an agreement only if it's for some of those seconds, and only on days that none of them lacks. The letter lists every signed agreement that counts as on record.
- An unsigned one stays out of the calendar, the letter and the sheet. Wherever the page says what a blocker lacks, it names all of that material's unsigned ones as awaiting signature. "No permission is on record" is said only of material that has no signed agreement at all.
- The sheet cites a signed one only if it permits some wanted country, outlet and day in a second of its material that the cut airs. These follow the archive's, oldest first. What it cites for a cleared cut is enough to clear it.
- The form starts unsigned, with the letter's seconds and the first thing that the letter asks for. If nothing is missing, its countries, outlets and days start blank. A time is typed as 1:04 or as 64.
- It's refused if a field is blank or can't be read, a day is before 1900, the days or the seconds run backward, or the span leaves the clip or holds none of the material. Outer spaces are dropped. A reference can't contain a space, or repeat one that its material has, whatever its case.
- One that's already saved with a day before 1900 clears nothing, and stays out of the calendar, the letter and the sheet. It's marked "Check the year" in the register and its material's table, and keeps its reference, until it's edited or removed. The others still count.
- The register is oldest first, and opens even while the search is unfinished. An edit and an Undo both keep an agreement's place. Undo does nothing, and says so, if the reference has since been reused on that material. An edit is refused if another tab has changed or removed the agreement meanwhile.
- They're saved in your browser, and never go in a link. One whose clip or material has left the archive stays in the register, clears nothing, and can only be removed.
- If any part of what's saved can't be read, none counts, and every screen says so. That includes one with no reference, licensor, country or outlet. Only recording one replaces what's saved, and until then an Undo does nothing.

While "Spare seconds for dissolves" is on:

- A cleared cut gets up to two spare seconds at each end, muted if it is. Each end is worked out by itself. A cut that's blocked, or whose clip has left the archive, gets none.
- A spare second may be aired, so it has to be cleared like any other. An end stops at the edge of the clip, or at the first second that isn't cleared for the present search with the cut's sound. So a cut that fills its cleared stretch gets none.
- The list gives the wider times under the cut's own, and they're the sheet's In and Out. The sheet lists the material and cites the agreements for all of those seconds, so something that's only in a spare second gets a row too.
- The kept cut doesn't change, and nor does whether it's cleared. Seconds and the running time count just the cuts, which stay separate even where their spare seconds overlap.
- The switch is off at first, or if what's saved of it can't be read. It's saved in your browser, and never goes in a link.

## Limits

- Some smaller searches that would work go unoffered, since they're worked out from the closest window with sound alone. For three seconds of "Midsummer by the lake" on television in Norway and the Faroe Islands until 2031, an earlier end is offered, but not dropping the Faroe Islands, which works too.
- Where two agreements share days, the calendar draws the later over the earlier, even if they're for different seconds. The table under it lists both.
- A recorded agreement finds its material by title, so renaming that in the archive makes it "No longer in the archive".
- The opening search keeps its fixed dates, whatever today's date is.
- A country's name with a space before or after it isn't found.
- If the saved switch for spare seconds is damaged while the page is open, it stays on until a reload.
- The list doesn't say why a cut has no spare seconds.
- A cut that hasn't been trimmed isn't in the address, so after a change of search a link can open other seconds.
- Enter saves an agreement despite unmatched text in its country field. Escape or Back discards the form.
- Undoing the older of two removed cuts first can swap them.
- With storage full or blocked, only the first failed save of each list is reported.

## What's proved

These hold for any clips, agreements and search, whenever the call returns. The claims are in site/src/rules and site/src/address.stet.

They're about the answers that the rules give. The rest is only tested: reading the forms, saving, asking the rules about the right search, clip and cut, and showing their answers on a screen or the sheet.

**The search**

- A search comes back from its link with the same words, seconds, countries, outlets and dates, even if it's unfinished. Only the order of its lists, and repeats in them, can change. This assumes one set of dates for each outlet, which is proved to hold after reading a link, ticking or unticking an outlet, or taking a smaller search (address.stet).
- The seconds, countries, outlets and dates in a link are each read in full or left blank (address.stet). Noticing that one of the page's own links is cut off, or has lost a field, is only tested. A changed digit in a date isn't noticed, and nor is a field that a short link has lost. So each screen of results says what it was cleared for.
- When a move by Back or Forward changes the seconds, or any country, outlet or day that's asked for, the search that it replaced is held for the notice (trails.stet). Telling such a move from any other, and all that the notice says and does, are only tested.
- A search is accepted exactly when it's complete. It's then checked for each of its countries on each of its outlets, over that outlet's dates, and for nothing else (search.stet).

**Clearance**

- Material is found to lack a wanted country, outlet and day exactly when one of its seconds in the window or cut has no agreement for them, from the archive or recorded and signed, that starts in 1900 or later (days.stet, rights.stet, shortfalls.stet). That each is listed and counted just once is only tested.
- A second is found cleared, with sound or muted, exactly when the rules say so. So is a cut, and one that has no clip is never cleared (clearance.stet, cuts.stet).
- An offered stretch never airs material that has no signed paperwork, that lapses on a wanted day, or that has no signed agreement for a wanted country and outlet. Asking for more countries, outlets or days never clears a cut that was blocked (harms.stet).
- No search or new agreement is accepted with a day before 1900. An agreement that's on file with one clears nothing and is never picked to be cited, whether it's the archive's or recorded. No day from 1900 on is refused in this way (harms.stet). Marking it, and leaving it out of the letter, are only tested.
- The material that's found for the sheet is exactly what a cut airs. An agreement is picked to be cited exactly when it permits some wanted country, outlet and day in a second of its material that the cut airs. Those alone are enough to clear a cleared cut (cuts.stet, rights.stet, harms.stet). Their order is only tested.

**Recorded agreements**

- Whatever is in the register, everything aired in a cleared second has an agreement for each wanted country, outlet and day. It's either the archive's, or a signed one for that very clip, material and second (harms.stet). A recorded agreement is joined only to the material that it names (register.stet).
- Recording adds one agreement at the end, changes no other, and never blocks a cut that was cleared. Removing one leaves the clips as if it had never been recorded (register.stet, harms.stet).
- A new agreement is accepted exactly when it passes the checks under "The rules", and then has just the terms that the form handed over (drafts.stet).
- An edit that's accepted has passed the same checks, and changes only its own agreement, in its place. A refusal changes nothing. Undo puts the agreement back and changes no other, or does nothing if it finds the reference reused (register.stet).
- These parts are only tested: reading a time such as 1:04, spotting a space, telling whether a reference is taken or reused, finding the material to check an edit against, accepting a good edit, and where Undo puts an agreement.

**Spare seconds**

- The wider times hold the whole cut, keep its clip and its sound, and add two seconds at most at each end. A cut that isn't cleared gets none. A cleared one stays inside its clip, and an end gets fewer than two only at the clip's edge or at a second that isn't cleared (cuts.stet).
- The wider cut is cleared exactly when the kept one is. Everything aired in a spare second has, for each wanted country, outlet and day, an archive agreement or a signed recorded one (harms.stet).
- That the list and the sheet both give those times, that the sheet's rows go by them, and that the switch leaves the saved cuts alone, are only tested.

**The shortlist**

- It has just the clips that match the words (shortlist.stet). Whether a clip matches is only tested.
- A clip is ready exactly when it has a long enough cleared stretch, and ready if muted exactly when it has one only without its sound. The stretch that's offered is cleared throughout, and none is longer with the same sound. Such a clip opens on a cut that's cleared and long enough (verdicts.stet, cuts.stet).
- A miss names at least one blocker. Its blockers are exactly the material that its window would air without permission. No other window of logged footage of that length has fewer, with sound or muted (verdicts.stet).
- A miss is near exactly when some such window needs just one or two permissions. So a clip is never out of reach if two would clear a long enough cut. It's called too short only if it lacks that much logged footage in one piece (shortlist.stet, harms.stet, verdicts.stet).
- A miss is counted muted only if every window needs more permissions with sound, and it then blames only what's seen. It opens on its window, muted just when it's counted so (verdicts.stet, harms.stet, cuts.stet).
- A smaller search asks for nothing new, and gives up exactly the countries, outlets or days that it names, or else only seconds. It never offers to drop a country or an outlet that wasn't asked for, and a shorter length is at least half of the wanted one (compromises.stet). That any is offered at all is only tested.

## What's checked at run time

A smaller search is a guess, which is checked on every call by judging the clip again, and is offered only if that passes.

## What's only tested

- Matching words and ordering the results.
- Choosing between windows that have equally few blockers: the fewest days missing, and then the earliest. This is compared with a slow model, on generated clips.
- That the search form makes the edit that was meant, and that the browser keeps the link. Generated edits are made on the page and compared with a model. The presets and the advice for an unfinished search have examples. A test sees which term is marked as chosen, but its color has only been checked in pictures.
- Finding a country by typing, on generated pieces of their names.
- The notice of a changed search. Generated edits, moves and reloads are compared with a model. Pasted links, full storage and a phone have examples.
- All that's drawn or put into words: timelines, calendars, sentences, the letter and the sheet. Tests read these back, and compare them with answers worked out by hand.
- That every cut in a readable saved list is counted, listed and on the sheet, whatever has become of its clip.
- That a list that can't be read is reported, and is left alone until a cut is kept.
- How the agreement form starts, which seconds the Permissions section goes by, and that the register lists every entry.
- That saved agreements which can't be read are reported, count for nothing, and are left alone until one is recorded.
- That scrolling leaves the cut alone, with touch emulated in Chromium. No real phone has been tried.
- Trimming, coming back to a trim, playing, saving cuts and agreements, remembering the switch, Undo, using two tabs, and fitting a phone. Tests see that cuts and agreements are saved where a crash can't take them, but killing the browser has only been tried by hand.

Verdicts on the archive are also compared with a slow model that looks up each day by itself. So are the misses, missing days, spare seconds and sheets of generated clips with recorded agreements, second by second.

## The code

In site/src, rules/ has the rules, archive/ the data, pictures/ the drawn footage and views/ the screens. desk.stet holds the search, address.stet its link, trims.stet a trim's part of that, search_notice.stet what Back and Forward did to it, cut_list.stet the saved cuts and their switch, and agreement_list.stet the recorded agreements. The longer proofs are in a proofs/ folder beside their module.

The page uses Stet's look, icons, data table, MultiSelect, range slider, tabs, dialog, toasts and tooltips. It leaves out extra/panes, since the search form gains nothing from being resized, and shortcuts, since there are few commands and the keyboard reaches them all. The results are cards and not a data table, because each is mostly a picture and a timeline, and the rules fix their order.
