// Finds the clips that match some words, and sorts them by how near they are to airing.
import text_search
import unicode
import ./clearance { Request }
import ./clips { Clip }
import ./spans { Span }
import ./verdicts { Verdict }

// The brief doesn't say how near a near miss is. Two letters are still worth writing.
const most_blockers_in_near_miss = 2

pub type Group = ready | if_muted | near_miss | far_off

pub data Finding { clip: Clip, verdict: Verdict }

pub fn Finding.group(self) -> Group {
  match @verdict {
    :ready(_) => :ready
    :if_muted(_) => :if_muted
    :blocked(miss) if miss.blockers.size <= most_blockers_in_near_miss => :near_miss
    else => :far_off
  }
}

// No clip is called out of reach while two permissions would clear a window of it, muted or not.
pub proof fn groups_mean_what_they_say(clip: Clip, request: Request) {
  spec group = Finding { clip, verdict: verdicts.judge(clip, request) }.group()
  spec with_sound = verdicts.has_stretch(clip, request, :kept)
  spec muted = verdicts.has_stretch(clip, request, :muted)
  spec is_near = any window: Span {
    verdicts.is_window(clip, request, window)
      and (verdicts.blocker_count(clip, request, :kept, window) <= 2
        or verdicts.blocker_count(clip, request, :muted, window) <= 2)
  }

  claim (group == :ready) == with_sound
  claim (group == :if_muted) == (muted and not with_sound)
  claim (group == :near_miss) == (is_near and not muted and not with_sound)
}

// Each word has to be somewhere in the clip's description. Punctuation that's typed only separates
// words, so "time-lapse" and "timelapse" are both found in "timelapse".
pub fn matches(clip: Clip, words: Str) -> Bool {
  titles = clip.layers.map(layer => layer.title).join(" ")
  description = closed_up("footage {clip.title} {clip.place} {clip.year} {clip.keywords} {titles}")
  typed = unicode.split_where(words, char => not unicode.is_word_char(char))
  typed.all(word => text_search.contains(description, closed_up(word)))
}

// Drops hyphens and apostrophes. Unicode counts the last of these as a letter, so a word that's
// typed may still hold it.
fn closed_up(text: Str) -> Text {
  unicode
    .split_where(text, char => char is '-' | '\u{2010}' | '\u{2011}' | '\'' | '’' | '\u{2bc}')
    .join("")
}

pub fn find(archive: [Clip], words: Str, request: Request) -> List<Finding> {
  claim every finding in result { finding.verdict == verdicts.judge(finding.clip, request) }
  claim every clip in archive { result.any(it => it.clip == clip) == matches(clip, words) }
  claim result.size == archive.count(clip => matches(clip, words))

  archive
    .filter(clip => matches(clip, words))
    .map(clip => Finding { clip, verdict: verdicts.judge(clip, request) })
    .sorted_by(finding => rank(finding.verdict, request))
}

// Longer stretches come first. Misses go by fewest permissions, then with sound before muted, and
// then by fewest days missing.
fn rank(verdict: Verdict, request: Request) -> (Int, Int, Bool, Int) {
  match verdict {
    :ready(span) => (0, -span.length(), false, 0)
    :if_muted(span) => (1, -span.length(), false, 0)
    :blocked(miss) => (2, miss.blockers.size, miss.sound == :muted, miss.days_short(request))
    :too_short => (3, 0, false, 0)
  }
}
