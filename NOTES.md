# Notes

## Rules that must always hold
1. My dive computer gets one clock offset, unless a reset is recorded.
2. If I skip a dive, my later dives are never shifted onto the wrong outings. With a right watch, a true roster and only this trip's dives, a skip never shifts any of my others.
3. Each dive that I recorded matches at most one outing, and no outing gets two dives from my computer unless it was reset between them.
4. No dive of mine is lost: unless it's left out by rule 9, it's in my logbook even if it matches nothing, and a brief surfacing doesn't make it two.
5. The guides hear of every fast ascent, and of every long depth difference between assigned partners, or else that the partners couldn't be compared.
6. A wrong watch clock never makes partners who stayed together look as if they drifted apart.
7. Where my recording starts or stops at depth, the missing time never counts as time at the surface, though a dive on one outing leaves no time missing on another.
8. If a report is printed, every one of the operator's corrections is true in it. None is silently dropped or bent, and none overrides rule 1 or 3.
9. A dive is left out only when the operator says so, and the logbook then counts it.
10. My page never disagrees with the full report on a time, a depth, an outing or a watch.
11. My page never shows anyone else's logbook or fast ascents.
12. My other computer never hides a plainly different dive, or a dive's deepest part.

## Other rules
- If two offsets fit a guest's dives equally well, and profiles don't settle it, the dives stay unmatched. That a watch looks right can't settle a match, but it can stop one.
- A match is stopped as "it may hold dives from another trip" if it leaves a dive off the roster and dated outside the roster's days, which the watch dates within them. A dive's date is that of its start, and the trip's days run from the first outing's to the last's, whoever was on them.
- Otherwise, it's stopped if the watch's own times, as they stand, put a matched dive on another outing, and either fill at least as many outings or have every dive within an outing's leeway. Its row says what it "could be", by those two readings.
- Of the matches that are left, a guest's two computers disagree if they have dives at the same time, on the roster or not, that are over 3 m apart on average while both recorded. The one that's further from the nearest assigned partner, by 0.5 m or more, is stopped. That goes by the dives that differ, or by all of them if no partner recorded those. If that doesn't settle it, both are stopped. If the further one has a boat time or a named dive, neither is.
- A partner's computer that's in such a dispute itself is only asked if no others settle it, and then the loser has to be over 1.5 m from every partner.
- Matches are stopped for each watch between resets, and never if it has a boat time or a named dive. The others are then matched as if it had no dives. One that was unmatched before any was stopped stays so, and keeps its reason.
- The roster is trusted, and a wrong date or a reset needs no boat time. Each computer is one guest's for the whole trip.
- A diver is under water below 1 m. A dip that's shallower than 3 m and shorter than 3 minutes isn't a dive. A dive ends at its shallowest sample within 30 seconds of the last one under water, or else at the next, if that comes within 5 minutes.
- A surfacing runs from one sample under water to the next, so a gap in the recording counts as one. A dive's time and average depth include its surfacings.
- A recording "stops at depth" if a dive's last sample is deeper than 1 m for every 5 seconds of that dive's usual step, but at least 3 m and at most 6 m. The usual step is the median time between samples, or 0 for a dive of one sample. The diver's depth after that is unknown, and isn't taken to be the surface, though a dive on an outing is taken to be over by a later outing's dives. The guides are told of it even if the recording starts again during the dive. If a reset may have split an outing, and the dives on one side of it are unmatched, the depth on that side is unknown too.
- A dive "starts at depth" if its first sample is deeper than both 6 m and 1 m for every 2 seconds of its usual step. Its row says so, matched or not, and the diver's depth since their previous dive is unknown, unless their other computer recorded it. If the dive is on an outing, that leaves no time unknown on an earlier outing. If it's on none, it does reach back, since it may be the rest of that outing's dive. If a partner dived, or may have, and no other computer of theirs was running at that start, they're listed as not compared. They're also listed on any outing where a partner was under water during that unknown time. If they have no dive on the outing, or their recording of it also stops at depth or at a reset, that reason is given instead.
- A recording pauses if a step between samples is over a minute, and over twice that dive's usual step. By the same depth as at a dive's end, that's either a surfacing, or it stops at depth until the next sample.
- Depths run from 0 to 1,000 m. A reading up to 2 m above the surface counts as 0, and a row with no depth is skipped.
- Times have no zone, and fractions of a second are dropped. A sample's time that doesn't move forward without a reset is a mistake, as with several in a second, unless the row is a repeat. So is a row with a boat time whose watch time is a minute or more before the last sample above it, with no reset between them.
- Files may be separated by commas, semicolons or tabs. Cells that are missing from a row's end are empty, and a row with too many is refused. Names are compared without regard to case.
- A guest may be in several teams on one outing, as a guide is, but not at two sites at once.
- With no boat time, the leeway only limits how far a watch's dives are from each other. So one that's up to twice the leeway later than the rest is still matched.
- If two of a computer's dives start within an outing's leeway, the longer is matched, unless a correction names one. The other is logged as not on the roster, as is any dive that fits no outing.
- A dive that isn't on the roster is listed as not compared, if it's within a day of an outing on which its diver had a partner. So are two partners who have no recorded dives at all. Otherwise, an outing on which neither has a dive is taken to be skipped.
- A dive that two computers recorded is logged once, from the recording that's on an outing, or else the longer. A named dive gives way only to a recording on the same outing, which is named too or is within 1.5 m of its every sample. Two computers' dives are both logged if they're named for different outings, or if they're over 3 m apart on average while both recorded. Where their fast ascents overlap, the faster is noted, and so is the other if it rises at least 3 m further.
- If the recording that isn't logged has over 2 minutes that the logged one lacks, or is over 1.5 m deeper, the row covers both. It runs from the earlier start to the later end, with the deeper maximum. The average uses the logged recording wherever that has a depth, and else the other. Breaks, totals and the row's notes follow from the whole. A recording has no depth in a pause, even one that would be taken for a surfacing.
- A third recording that overlaps only the covered one is part of the same dive too, unless it's on another outing. A named dive that was recorded whole takes no extra time from a recording that runs on into another of its computer's dives, unless that recording is over 1.5 m deeper.
- A break is the time since the last recorded dive ended. It's shown as ? if that end wasn't recorded, if this dive starts at depth and isn't the first, or if an unmatched dive may lie in between, or on an outing before the first logged dive.
- Dives before a reset are never on later outings than dives after it. If the last dive before a reset ends under water, or is no longer than the leeway, the next may be the rest of the same outing. The dives between two resets are only matched if one is named, or if they fill an outing that the computer's others don't.
- A watch that seems over two weeks wrong may hold an earlier trip. Unless a dive is named, that reading isn't matched if three or more profiles are, on average, unlike every other computer's. If the computer also has dives with the right date, or a later reset, it needs profiles that are like other computers', or a match before an earlier reset.
- Dives before a reset may be from before the trip. They don't settle the dives after it until they, or earlier ones, are matched.
- Two boat times in a recording, with no reset between them, have to agree within 5 minutes. With no boat time in a group of partners, clocks are set so that the typical dive starts when the roster says.
- Watches are lined up by shared dives whose lengths are within 2 minutes, and by others only where there are none: first those on which the two went down together, and last those whose recordings share neither end. If the shorter has its way down and fits the start of the longer until its last ascent, the two went down together, unless both have boat times that say otherwise. Any other is taken to start with the longer too, unless it's plainly more like the longer's end.
- A dive's last ascent begins at its last level: a depth below 7 m, or within 1 m of its deepest, that's at most 2 m above any of the 4 minutes before. The part between the way down and that "fits" within 0.5 m on average, apart from a steady difference of up to 3 m. It also fits within 1.5 m, unless it's over twice as close to the longer's end.
- Partners' profiles may move a watch from its boat time by under 2 minutes, which allows for times written to the minute. That becomes 5 minutes, for all whose dives are linked, if two outings show a boat time to be 2 to 5 minutes out from a partner's. Where profiles ask for more, the boat time stands. Two watches with boat times aren't lined up by a dive if it starts at depth in either recording and also ends at depth in either.
- A partner who has surfaced is compared as being at 0 m. Coming back within the limit for up to 30 seconds doesn't end a time apart.
- A corrections file needs its header, even with no rows. A "sat out" row takes a guest's name, not a second computer's, and no `reset`. An empty `reset` means any number.
- A named dive may be nearer to another outing than to its own. The dives that follow it are chosen as usual, by outings filled and then by profiles, and one that would be out of order with it is not on the roster. The leeway limits the offset that they're matched by, and not the printed one.
- Doubt about those dives is judged once all the rows hold together, and is blamed on the first row that names a dive between the same resets. A clash with the order across a reset is no mistake if a later row removes it.
- Leaving dives out keeps their recording's boat times, and its count of resets. If none is left between two resets, that watch is listed with "no dives".
- If a guest sat out every outing, their dives stay unmatched, unless they have a boat time.
- "Sat out" isn't refused if a boat time or a named dive puts one of the guest's dives at that hour. That dive is logged as not on the roster.
- "No partner dived" is never said of a guest with no recorded dives.
- For corrections, the order across a reset covers dives that are on no outing: rows are refused if they'd have any dive before a reset start over 5 minutes later than one after it.
- A partner's "not compared" row is on a guest's page if it's for an outing on which the two were partners. Their dive that isn't on the roster is left off.
- A partner's "every outing" row is on a guest's page, unchanged, if it stands for an outing that they shared. A guest who sat out is nobody's partner on that outing, so its rows aren't on their page.
- The name after `--guest` is looked up last, so a mistake in a file is reported before a wrong name.
