# Notes

## Rules that must always hold
1. My dive computer gets one clock offset, unless a reset is recorded.
2. If I skip a dive, my later dives are never shifted onto the wrong outings. With a right watch, a true roster and only this trip's dives, a skip never shifts any of my others.
3. Each dive that I recorded matches at most one outing, and no outing gets two dives from my computer unless it was reset between them.
4. No dive of mine is lost: unless it's left out by rule 9, it's in my logbook even if it matches nothing, and a brief surfacing doesn't make it two.
5. The guides hear of every fast ascent, and of every long depth difference between assigned partners, or else that the partners couldn't be compared.
6. A wrong watch clock never makes partners who stayed together look as if they drifted apart.
7. Where my recording starts or stops at depth, the missing time never counts as time at the surface, though a dive on one outing leaves no time missing on another.
8. If a report is printed, every one of the operator's corrections is true in it. None is silently dropped or bent, and none overrides rule 1 or 3.
9. A dive is left out only when the operator says so, and the logbook then counts it.
10. My page never disagrees with the full report on a time, a depth, an outing or a watch.
11. My page never shows anyone else's logbook or fast ascents.
12. My other computer never hides a plainly different dive, or a dive's deepest part.

## Other rules

### Files
- Cells may be separated by commas, semicolons or tabs, and a row with too many is refused.
- Names are compared without regard to case, except in telling two recordings apart. Each computer is one guest's for the whole trip.
- Depths run from 0 to 1,000 m. A reading up to 2 m above the surface counts as 0, and a row with no depth gives no sample.
- Times have no zone, and fractions of a second are dropped. Between resets, a sample is refused unless it's later than the last sample or repeats it. A boat time is refused if its row's time is a minute or more before the last sample, or if it's over 5 minutes out from the first boat time, which is the one that's used.

### Dives
- A diver is under water below 1 m. A surfacing runs from one sample under water to the next, so a gap in the recording that's longer than `--surfacing` ends a dive at any depth. A dive's time and average depth include its surfacings.
- Once brief surfacings are joined, whatever is shallower than 3 m and shorter than 3 minutes isn't a dive.
- A dive ends at its shallowest sample within 30 seconds of the last one under water, or else at the next, if that comes within 5 minutes.
- A break is the time since the last recorded dive ended. It's shown as ? if that end wasn't recorded, if this dive starts at depth and isn't the first, or if an unmatched dive may lie in between, or on an outing before the first logged dive.

### Partial recordings
- A recording is judged by its dive's step, which is the median time between samples, or 0 for one sample. It "starts at depth" if its first sample is deeper than both 6 m and 1 m for every 2 seconds of the step. It "stops at depth" if it ends or pauses deeper than 1 m for every 5 seconds of the step, but at least 3 m and at most 6 m. The dive's row notes both, matched or not. A pause is a gap of over a minute and over twice the step, and one that begins any shallower is a surfacing.
- Unless another computer recorded it, a diver's depth is unknown from a stop at depth until their next sample, and from their previous dive until a start at depth. That time reaches into another outing only if the dive is on none. The depth is also unknown on the unmatched side of a reset that may have split an outing.

### Matching
- If two offsets fit equally well, and profiles don't settle it, the dives stay unmatched. That a watch looks right never settles a match.
- With no boat time, the leeway only limits how far a watch's dives are from each other. So one that's up to twice the leeway later than the rest is still matched.
- If two of a watch's dives start within an outing's leeway, the longer is matched, unless one is named. The other is logged as not on the roster, as is any dive that fits no outing.
- A guest may be in several teams on one outing, as a guide is, but not at two sites at once.
- If the last dive before a reset ends under water, or is no longer than the leeway, the next may be the rest of the same outing. The dives between two resets are only matched if one is named, or if they fill an outing that the computer's others don't. Dives before a reset don't settle later ones until they, or earlier ones, are matched.
- A watch that seems over two weeks wrong may hold an earlier trip. Unless a dive is named, it isn't matched if three or more profiles are, on average, unlike every other computer's. If the computer also has dives with the right date, or a later reset, it needs profiles that are like other computers', or a match before an earlier reset.
- A watch's match is stopped for the first of these reasons that applies, but never if it has a boat time or a named dive. The others are then matched as if it had no dives, though one that was unmatched at first stays so, and keeps its reason.
  1. It "may hold dives from another trip" if the watch dates a dive's start within the roster's days, and the match leaves that dive off the roster and outside them. Those days run from the first outing's to the last's, whoever was on them.
  2. It "could be" either of two offsets if the watch's own times put a matched dive on another outing, and either fill at least as many outings or have every dive within an outing's leeway.
  3. It "disagrees with its guest's other computer" if the two have different dives at the same time, on the roster or not, and it's further from the nearest partner by 0.5 m or more. That goes by the dives that differ, or by all of them if no partner recorded those. A partner's computer that's in such a dispute itself is only asked if no others settle it, and then the loser has to be over 1.5 m from every partner. If nothing settles it, both are stopped. If the further one can't be stopped, neither is.

### Clocks
- Watches are lined up by dives that they shared in full, which are those whose lengths are within 2 minutes. Where there are none, dives on which the two went down together come next, and those whose recordings share neither end come last. Two watches with boat times aren't lined up by that last kind.
- Two divers went down together if the shorter dive has its way down and fits the start of the longer until its last ascent, unless both have boat times that say otherwise. Any other is taken to start with the longer too, unless it's plainly more like the longer's end.
- A dive's last ascent begins at its last level: a depth below 7 m, or within 1 m of its deepest, that's at most 2 m above any of the 4 minutes before. The part between the way down and that "fits" within 0.5 m on average, apart from a steady difference of up to 3 m. It also fits within 1.5 m, unless it's over twice as close to the longer's end.
- Profiles may move a watch from its boat time by under 2 minutes. That becomes 5 minutes, for all whose dives are linked, if two outings show a boat time to be 2 to 5 minutes out from a partner's. Where profiles ask for more, the boat time stands.
- With no boat time in a group of partners, clocks are set so that the typical dive starts when the roster says. A named dive isn't a boat time.

### Second computers
- Two computers' overlapping recordings are different dives, and both are logged, if they're over 3 m apart on average while both recorded, or are named for different outings. Otherwise the dive is logged once, from the recording that's on an outing, or else the longer. A named dive gives way only to a recording on the same outing, which is named too or is within 1.5 m of its every sample.
- The row also covers the other recording if that's over 1.5 m deeper, or has over 2 minutes that the logged one lacks. Time alone isn't enough if the logged dive is named and whole, and the other runs on into another of its computer's dives. A third recording that overlaps only a covered one is part of the dive too, unless it's on another outing.
- Such a row runs from the earliest start to the latest end, with the deepest maximum, and its breaks, totals and notes follow from the whole. Its average uses the logged recording, and the others where that one pauses or isn't running.
- Where two computers' fast ascents overlap, the faster is noted, and so is the other if it rises at least 3 m further.

### Partners
- A partner who has surfaced is compared as being at 0 m. Coming back within the limit for up to 30 seconds doesn't end a time apart.
- A guest is listed as not compared on an outing for the first of these reasons that applies. A guest with unmatched dives counts as having dived, and an outing on which no partner dived is otherwise taken to be skipped.
  1. They dived, and all their partners sat out.
  2. They have no dive on it though a partner dived, or neither they nor a partner has any recorded dive.
  3. A partner dived, and the guest's recording ends at depth, or a stop at depth or a reset leaves some of the time unknown.
  4. A partner dived, and the guest's recording starts at depth with no other computer running, or a start at depth leaves some of the time unknown.
- If none of a guest's watches is matched, several rows for the second reason become one, for "every outing".

### Corrections
- The file needs its header, even with no rows. A row's time finds a dive from the minute that it starts until its end, and has to find exactly one. An empty `reset` means any number. A "sat out" row takes a guest's name, not a second computer's, and no `reset`.
- A row is refused if its outing isn't that guest's, or if it can't hold with the rows above it, a boat time or the leeway. It's also refused if any dive before a reset, even one on no outing, would start over 5 minutes later than one after it, unless a later row removes that clash.
- A named dive may be nearer to another outing than to its own, and a dive that would be out of order with it is not on the roster. Doubt about its watch's other dives is judged once all the rows hold together, and is blamed on that watch's first row.
- "Before trip" reaches back across resets, but keeps the recording's boat times and its count of resets. A watch that has no dive left is listed with "no dives".
- "Sat out" isn't refused if a boat time or a named dive puts one of the guest's dives at that hour. That dive is logged as not on the roster. If a guest sat out every outing, their dives stay unmatched, unless they have a boat time.

### A guest's page
- The page has the guest's own rows of the guides' part, and the advice on settling a watch only if one of theirs is unmatched. It has a partner's "not compared" row if that stands for an outing on which the two were partners, but never a partner's dive that isn't on the roster. A guest who sat out is nobody's partner on that outing.
- The name after `--guest` is looked up last, so a mistake in a file is reported before a wrong name.
