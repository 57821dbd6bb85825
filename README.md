# Clips We Can Air

This page helps a producer find archive footage that she's allowed to broadcast. A clip holds overlapping *material*, such as pictures, music and performances, and each piece has its own agreements. She says where, when and how she wants to show the clip, and the page tells her which seconds are cleared, what muting would free up, and whose permission is missing.

The archive is made up, its clips are drawings, and their sound is shown as a caption. The page is written in Stet and has no server. Stet's pages are experimental, and this one has only been tried in Chromium.

    stet run --watch    # serves the page, and needs Node 22.15 or later
    stet test           # runs the tests, some of which need Chromium
    stet prove          # proves the claims
    stet release        # writes the site to site/dist

## From a search to a clearance sheet

1. Open the page. It starts with a search for twenty seconds of harbor footage, for television and streaming in five Nordic countries, for the year from 1 March 2027. It says "3 of 12 clips have 20 seconds you can air".
2. Open the first clip, "Morning at the old wharf". Its cut is 0:14–0:46, which is "Cleared to air".
3. Move the left handle of the Trim line back to 0:13. The cut is now "Not cleared", since the Herring Waltz has no permission for streaming. Press "Longest cleared stretch" to get 0:14–0:46 again.
4. Press "Add to cut list", and then "Cut list (1)". It says "1 of 1 cut cleared, running 32 seconds".
5. Press "Download clearance sheet". The CSV file has a row for each piece of material in the cut:

| Clip | In | Out | Sound | Cut | For | Material | Agreements | Missing |
|-|-|-|-|-|-|-|-|-|
| Morning at the old wharf | 00:00:14 | 00:00:46 | kept | Cleared | television and streaming in Norway, Sweden, Denmark, Finland and Iceland from 1 Mar 2027 to 29 Feb 2028 | Wharf from the water | OWN-1 | |
| Morning at the old wharf | 00:00:14 | 00:00:46 | kept | Cleared | television and streaming in Norway, Sweden, Denmark, Finland and Iceland from 1 Mar 2027 to 29 Feb 2028 | Gulls and engines | OWN-1 | |

The results sort the clips into ready, ready if muted, near misses and out of reach. A miss names the material that blocks it, with the countries, outlets and days that it lacks, and may offer a smaller search, such as "Drop Iceland". In a clip's Permissions section, a calendar shows how the agreements fit together. There you can copy a letter that asks for what's missing, and record the answer. "Agreements" opens the register of those that you've recorded.

## What's proved

These hold for any clips, agreements and search, whenever the call returns. They're about the answers that the rules give, and not about the screens. The claims are in site/src/rules and site/src/address.stet.

**Clearance.** A second or a cut is found cleared, with sound or muted, exactly when the rules below say so, and a cut with no clip never is. Material is found to lack a wanted country, outlet and day exactly when one of its seconds in the window has no agreement for them that *counts*, which means one that's the archive's or signed, and starts in 1900 or later. Asking for more countries, outlets or days never clears a cut that was blocked. No search or new agreement is accepted with a day before 1900, an agreement on file with one never counts, and no day from 1900 on is refused in that way.

**The search.** A search is accepted exactly when it's complete. It's then checked for each of its countries on each of its outlets, over that outlet's dates, and for nothing else. Even an unfinished one comes back from its link, apart from the order and repeats in its lists. That assumes one set of dates for each outlet, which holds after reading a link, ticking or unticking an outlet, or taking a smaller search. A link's seconds, countries, outlets and dates are each read in full or left blank. When a move by Back or Forward changes the seconds or what's to be cleared, the search that it replaced is held for the notice.

**The shortlist.** It has just the clips that are found to match the words. A clip is ready exactly when it has a long enough cleared stretch, and ready if muted exactly when it has one only without its sound. It's offered with its longest such stretch, and opens on a cut that's cleared and long enough. That stretch never airs material that has no signed paperwork, that lapses on a wanted day, or that lacks a wanted country and outlet.

**Misses.** A miss names at least one blocker, and exactly the material that its window would air without permission. No other window of logged footage of that length has fewer, with sound or muted, and the miss is near exactly when that's one or two. It's counted muted only if every window needs more with sound, and then blames only what's seen. It opens on that window and sound. A clip is called too short only if it lacks enough logged footage in one piece. A smaller search asks for nothing new, and gives up exactly what it names. It drops only what was asked for, and keeps at least half of the length. It's a guess, which is checked on every call by judging the clip again.

**Recorded agreements.** Everything aired in a cleared second has an agreement for each wanted country, outlet and day, which is either the archive's, or a signed one for that very clip, material and second. A new agreement is accepted exactly when it passes the form's checks, and has just the terms that the form handed over. It goes at the end of the register, and never blocks a cleared cut. Removing it leaves the clips as if it had never been recorded. An accepted edit has passed the same checks, and keeps its place. Undo puts an agreement back, unless it finds the reference reused. None of these changes another agreement, and a refusal changes nothing.

**The sheet.** The material that's found for it is exactly what a cut airs. The agreements that are picked to be cited are exactly those that the rules below say, and they're enough to clear a cleared cut.

**Spare seconds.** The wider times hold the whole cut, keep its clip and sound, and add at most two seconds at each end. A cut that isn't cleared gets none. A cleared one stays cleared and inside its clip, and an end gets fewer than two only at the clip's edge or at a second that isn't cleared.

## What's only tested

Everything else is only tested. That includes reading the forms, asking the rules about the right search, clip and cut, and all that's drawn or put into words. Tests read back the screens, the letter and the sheet, and compare them with answers worked out by hand.

These parts of the rules have no proof:

- Matching words, ordering the results, choosing between windows with equally few blockers, and offering any smaller search at all are only tested.
- So are listing and counting each missing day just once, the order of citations, and giving the list and the sheet the same spare seconds.
- In the agreement form, so are how it starts, reading a time, spotting a space, telling whether a reference is taken, finding the material for an edit, and accepting a good edit.
- So are noticing that one of the page's own links has lost a field, telling Back or Forward from other moves, and all that the notice says and does.
- So is all of saving, including unreadable data, cuts whose clip has gone, two tabs, and where Undo puts things.

Verdicts, misses, missing days, spare seconds and sheets are also compared with slow models that look up each second and day. Generated edits and moves check the search form and the notice against models, and generated typing checks the country field.

Trimming, playing and fitting a phone have page tests, with touch emulated in Chromium. No real phone has been tried. Colors have only been checked in pictures, and killing the browser only by hand.

## The rules

### Clearance

A second is cleared only if everything in it is permitted for every requested country, outlet and day. Several agreements may share the job, second by second, but a one-day gap between them is a gap. Material with no recorded permission isn't cleared, and nor is a second with no footage logged. In a window or a cut, material lacks a country, outlet and day if any of its seconds there does.

A term includes both its first day and its last. A cut at 0:14–0:46 is 32 seconds long, and stops just before 0:46. Muting removes music, voices off camera and location sound, but someone who performs on camera still needs permission.

A day before 1900 is taken for a year that wasn't typed in full, and its century is never guessed. It leaves a search unfinished, whether it's in an outlet's own dates or in the search's, even if no outlet goes by those. The agreement form refuses it. An agreement that's already saved with one doesn't count, and is marked "Check the year" in the register and its material's table. It keeps its reference until it's edited or removed.

### Searching

Nothing is cleared while the search lacks a length, a country, an outlet or valid dates. An outlet can have its own dates, and forgets them when it's unticked. A button such as "1 year" looks chosen while the dates span just that term. In both forms, a country is found by the start of its name, whatever the case, and Enter adds the first that's offered.

Each word has to be somewhere in a clip's title, place, year, keywords or material, even inside a longer word, and every clip matches "footage". Case, accents and punctuation don't count. A hyphen or an apostrophe inside a word may be left out, but words with a space between them aren't run together.

"One permission" is one piece of material, however many gaps it has. A near miss has a window of the wanted length that one or two permissions would clear, with sound or muted. Between windows with equally few blockers, a miss takes the fewest days missing, and then the earliest. It's counted muted only if that needs fewer permissions than any window with sound. It then marks its muted window, lists what blocks that, opens there muted, and also says what it would need with sound. Misses are ordered by fewest permissions, then with sound before muted, and then by fewest days missing.

### Links, Back and Forward

The search is in the address, and so is a trim that you make. A field that can't be read in full is left blank, so `in=NO.XX` clears nothing. So is a field or an outlet that's given twice in different ways. The page's own links begin with the words, `q`, and give every field, so a link that has `q` and lacks another field keeps only its words. A short link with no `q`, such as `/?in=NO`, takes the rest from the opening search.

Back and Forward restore the search that goes with the address, even across a link that was pasted into the tab. If that changes the seconds, countries, outlets or any dates, a notice says "The search has changed" and names what differs. "Keep my search" puts back those that you had just before, and leaves the screen, the trim and the words alone. The notice stays in view, even after a reload, until it's used or dismissed, or those parts change again. Words neither bring it nor end it.

### Recorded agreements

A recorded agreement counts once it's signed, and only for its own clip, material, seconds, countries, outlets and days. The archive's own cover all of their material, and can't be changed. Recording one never blocks a cleared second, and removing it leaves every answer as if it had never been recorded.

One that doesn't count clears nothing, and stays out of the calendar, the letter and the sheet. Wherever the page says what a blocker lacks, it names all of that material's unsigned agreements as awaiting signature. It says "No permission is on record" only of material with no signed agreement at all, whether or not that counts.

The Permissions section, its calendar and the letter go by the material's seconds in the cut, muted or not, or by all its seconds if it has none there. The calendar draws an agreement only if it's for some of those seconds, and only on days that none of them lacks. The letter lists every agreement that counts.

The form starts unsigned, with the letter's seconds and the first thing that the letter asks for. If nothing is missing, its countries, outlets and days start blank. A time is typed as 1:04 or as 64, and outer spaces are dropped. The form refuses a blank or unreadable field, days or seconds that run backward, and a span that leaves the clip or holds none of the material. A reference can't contain a space, or repeat one that its material has, whatever the case.

The register is oldest first, and opens even while the search is unfinished. An edit and an Undo keep an agreement's place. An edit is refused if another tab has changed or removed the agreement meanwhile. Undo does nothing, and says so, if the reference has since been reused on that material.

### Cuts and the sheet

A swipe that scrolls the page never changes the cut, wherever it starts. A finger on the Trim line trims once it has moved sideways, or when it lifts from a tap.

Only a cleared cut can be kept. It opens as it was kept, and is always judged by the present search. The sheet cites an agreement that counts if it permits some wanted country, outlet and day in a second of its material that the cut airs. The archive's come first, and then the recorded ones, oldest first.

"Spare seconds for dissolves" is off at first. While it's on, each end of a cleared cut gets up to two spare seconds, muted if the cut is. They may be aired, so each end stops at the edge of the clip or at the first second that isn't cleared. A cut that isn't cleared gets none. The list gives the wider times under the cut's own, and the sheet's In, Out, material and citations go by them. The kept cuts, their clearance, their seconds and the running time leave them out, and cuts stay separate even where their spare seconds overlap.

### What's saved

The cuts, the recorded agreements and the switch are saved in your browser, and never go in a link.

If any part of a saved list can't be read, none of it is used. That includes an agreement with no reference, licensor, country or outlet. The cut list reports its own damage, and every screen reports the register's. Only keeping a cut or recording an agreement replaces the damaged list, with a new one, and until then Undo does nothing. A switch that can't be read is off.

A cut whose clip has left the archive keeps its place, under its saved name and with no link. It counts as not cleared, has one NOT CLEARED row on the sheet, and can be removed. An agreement whose clip or material has left stays in the register, clears nothing, and can only be removed.

## Limits

- Some smaller searches that would work go unoffered, since they're worked out from the closest window with sound alone.
- A changed digit in a link's date isn't noticed, and nor is a field that a short link has lost. So each screen of results says what it was cleared for.
- Where two agreements share days, the calendar draws the later over the earlier, even if they're for different seconds. The table under it lists both.
- A recorded agreement finds its material by title, so renaming that in the archive makes it "No longer in the archive".
- The opening search keeps its fixed dates, whatever today's date is.
- A country's name with a space before or after it isn't found.
- If the saved switch for spare seconds is damaged while the page is open, it stays on until a reload.
- The list doesn't say why a cut has no spare seconds.
- A cut that hasn't been trimmed isn't in the address, so after a change of search a link can open other seconds.
- Enter saves an agreement despite unmatched text in its country field. Escape or Back discards the form.
- Undoing the older of two removed cuts first can swap them.
- With storage full or blocked, only the first failed save of each list is reported.

## The code

In site/src, rules/ has the rules, archive/ the data, pictures/ the drawn footage, views/ the screens and their parts, and helpers/ the steps that page tests share. The files at the top hold the page's state and write its links, letter and sheet. rules/harms/ states what must never happen, with a file for each subject. Lemmas are in a proofs/ folder beside their module.

The page uses Stet's look, icons, data table, MultiSelect, range slider, tabs, dialog, toasts and tooltips. It leaves out extra/panes, since the search form gains nothing from being resized, and shortcuts, since there are few commands and the keyboard reaches them all. The results are cards and not a data table, because each is mostly a picture and a timeline, and the rules fix their order.
