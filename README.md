# divelog

Turns divers' depth recordings into a boat's dive log. It cuts each recording into dives, matches them to the roster however wrong the watch's clock is, and prints each guest's logbook. For the guides, it lists fast ascents and the times that partners drifted apart in depth.

    stet build -o tmp/divelog
    tmp/divelog example/roster.csv example/recordings/*.csv

That prints [example/report.txt](example/report.txt). In it, Cy skips the first day with a watch that's a day fast, and Bo's computer is reset overnight:

    Cy: 2 dives, 1 h 46 min
      Date        In     Site          With       Time     Max  Average       Break  Notes
      2027-01-04  -      Shark Reef                                                  no dive recorded
      2027-01-04  -      Jackson Reef                                                no dive recorded
      2027-01-05  07:57  Thistlegorm   Ann, Bo  52 min  23.3 m   13.8 m           -
      2027-01-05  11:29  Dunraven      Ann, Bo  54 min  27.9 m   20.6 m  2 h 41 min

    Partners over 5.0 m apart for 2 min or more
      2027-01-05 08:06  Thistlegorm  Bo and Cy   9 min 49 s, at worst Bo at 26.8 m and Cy at 16.4 m

It's a record for review, and not a tool for planning dives.

## The files

The **roster** has a row for each team on each outing, with the time that they were to enter the water. A guest who sat a dive out may stay on it.

    start,site,divers
    2027-01-04 08:00,Shark Reef,Ann + Bo
    2027-01-04 08:00,Shark Reef,Cy + Dee

A **recording** is one computer's, and is named for its guest: `Ann.csv`, or `Ann (backup).csv` for a second one. It has `time`, by the watch, and `depth_m` or `depth_ft`. Other columns are ignored, apart from an optional `clock`:

    time,depth_m,clock
    2027-01-04 07:00:10,1.8,
    2027-01-04 07:00:20,4.1,
    2000-01-01 00:00:00,0,reset
    2000-01-06 09:12:00,,2027-01-10 18:00

- `reset` says that the clock was changed just before this row, by a new battery or by hand.
- A time says what the boat's clock showed at that row's time. It's rarely needed, but it settles a watch that the report lists as not matched, and often the other watches too. In both partners' recordings, it also shows when one of them went down late. Its row is refused if its `time` is a minute or more before the last sample above it, with no reset between them. Write `reset` if the clock was changed, or else move the row up.

In both kinds of file, a row may leave off its last cells, so adding a `clock` column only takes the header and the new row.

A recording may have only part of a dive. Its logbook row then says so, and the missing time isn't taken for time at the surface. The guides are told that the diver wasn't compared, unless a second computer fills the gap. It's judged by the dive's usual step between samples:

| Note | When | Sampled every 10 s | Every 30 s |
|-|-|-|-|
| recording starts at depth | the first sample is deeper than both 6 m and 1 m for every 2 s | below 6 m | below 15 m |
| recording stops at depth | it ends or pauses deeper than 1 m for every 5 s, but at least 3 m and at most 6 m | below 3 m | below 6 m |

A dive that two computers recorded is logged once. If the second has over 2 minutes that the first lacks, or is over 1.5 m deeper, the row covers both.

## Correcting the log

`--corrections FILE` tells it what the recordings don't show. The file is read like the roster, and its rows may come in any order:

    name,dive,outing
    Cy,2027-01-06 08:02,2027-01-05 08:00
    Cy,sat out,2027-01-04 08:00
    Ann (backup),2026-03-10 11:00,before trip

`name` is a recording's, or for `sat out` a guest's. `dive` is any watch time from the minute that a dive starts until its end. `outing` is the roster's start for one of that guest's outings. If a watch showed the same time twice, a `reset` column says how many resets came before the dive.

- **A dive and an outing** matches them, whatever dates, profiles or a longer dive suggest. The watch's other dives between the same resets follow, and help to settle other watches. If one of them could still be either of two outings, the row is refused until you add one for that dive. It isn't a boat time, so clocks are set as without it.
- **`sat out`** takes the guest off that outing, apart from a note in their logbook. Anyone who is left with no partner, and has a dive there or unmatched dives, is listed for the guides with "no partner dived".
- **`before trip`** leaves out that dive and its computer's earlier ones, across resets. The logbook ends by counting them.

There's no report if a row is malformed, names nothing or several dives, or can't hold with the rows above it, a boat time, the leeway or the order of dives across a reset. The message gives the first such line.

## One guest's page

`--guest NAME` prints the report for one guest on the roster, in any case. Give it everyone's files as usual, since the others' dives settle that guest's watch and are compared with theirs:

    tmp/divelog --guest cy example/roster.csv example/recordings/*.csv

The page has their whole logbook, their fast ascents, their times apart and all their watches. Under "Not compared" it has their own rows, and a partner's for an outing that they shared. The advice on settling a watch is only printed if one of theirs is not matched.

## Options

| Option | Default | |
|-|-|-|
| `--corrections` | | a file of corrections, as above |
| `--guest` | | print only this guest's page |
| `--surfacing` | `10m` | the longest surfacing that doesn't end a dive |
| `--leeway` | `30m` | how early or late a dive may start for its outing |
| `--ascent-rate` | `10` | the fastest rise of 3 m or more that isn't noted, in meters a minute |
| `--apart` | `5` | the greatest depth between partners that isn't noted, in meters |
| `--apart-for` | `2m` | how long partners have to be apart for it to be noted |

It exits with 0 once the report is printed, even if some dives are unmatched. It exits with 1 for a mistake in a file, 2 for a wrong option, a `--guest` who isn't on the roster or a file that can't be read, and 3 if output was lost.

## How it matches

A watch's dives are slid along the guest's outings as one piece, so a skipped outing leaves a gap. The offset that fills the most outings wins. A close call goes to the offset whose profiles look most like the other divers' on those outings. If that doesn't settle it, the dives are listed as unmatched, by the watch's own times. Partners' clocks are then lined up by their profiles, before their depths are compared, though a watch with a boat time is only fine-tuned. If the shorter of two dives fits the start of the longer until its last ascent, the two went down together, unless boat times or dives that they shared in full say otherwise.

A match is then stopped for the first of these reasons that applies. Each judges a watch between resets, and a boat time or a named dive keeps its match. The other watches are matched again without the ones that were stopped.

| "Not matched: …" | When |
|-|-|
| it may hold dives from another trip | the watch dates a dive within the roster's days, and the match leaves it off the roster and outside them |
| it could be … or … | the watch's own times put a matched dive on another outing, and fill as many outings or have every dive at one |
| it disagrees with its guest's other computer | the two have dives at the same time that are over 3 m apart on average, and this one is less like the partners' dives, or those don't settle it |

If two computers disagree and both keep their matches, both dives are logged.

This relies on the roster. If it leaves out outings or is more than the leeway out, a shifted week can fit better than the true one. The program then asks for more evidence, but can still be misled, mostly by a small party or by guests who skipped most dives. In made-up weeks with such a roster, 4 of 600 had a wrong match. With a true roster and only this trip's dives, each recorded whole, none of 600 did. When every computer also held the week before, none of 100 did if the watches were right, but 9 of 100 did if they had never been set. So it's best to export only this trip's dives, or to mark the others `before trip`.

## What it can't tell

- **A recording that ends or begins within the depths above** looks whole. The diver is taken to have surfaced, or to have just gone down, which can give a false note or hide a true one. A pause that begins within those depths is a surfacing, however deep the same dive's next sample is.
- **A clock change that leaves no trace** isn't found. That's one with no `reset`, after which the rows' times still move forward, as when a watch is set forward, or back by less than the time since its last sample. The dives on one side of it may be unmatched or on the wrong outings, and a boat time that's read after it moves the earlier dives.
- **A late partner can look like a wrong watch.** Without a boat time in both recordings, the same profile some minutes later is taken to be the watch, unless other shared dives say otherwise. So a dive that's late from start to end goes unnoted if it's partners' only shared one. If it's one of just two, the delay is split between both, which can give a false note on the other.
- **A late partner can also look like a misread boat time.** With both boat times, a delay of under 2 minutes is put down to rounding, and one of up to 5 minutes on two outings to misreading. Any other is a late start, so a boat time that's misread by 2 minutes or more can give a false note, if that watch shared only one dive.
- **Part of a dive may not line two watches up.** If partners' only shared dive starts at depth, and they didn't record coming up together, a watch can be set minutes wrong and give a false note. Boat times in both recordings keep that to the allowances above.
- **A partner who is late on a level dive** and comes up with the other looks just like one who left early, and is taken for that. It takes boat times in both recordings, or a dive that they shared in full, to show it. Dives within 2 minutes of each other's length count as shared in full, so leaving that early can still move a watch by as much.
- **A watch that's wrong by the time between two outings,** such as a day, can look right. If its own times fill as many outings, it's unmatched whatever its profiles show, and so are the watches that only it settled. In made-up weeks where a third of the watches were a day out, that left 9% fewer dives matched. If its own times fill fewer, or a watch is wrong by any other amount, a guest who skips a dive and is far from their partner on the next can still be shifted.
- **Two computers within 3 m of each other** on average are taken to have the same dive, so an unworn backup's similar dive can lengthen or deepen a row. A row can lack up to 2 minutes and 1.5 m of the other recording. Where two different dives are both logged, partners are compared with just one of them at a time.
- **Two computers that are lined up wrongly** give a row that's too long or too short, or seem to disagree. That's likeliest if they share no whole dive, and boat times in both keep it to the allowances above.
- **Dives from before the trip** can look like those of a watch that was never set. They're only noticed if the match pushes a dive out of the trip's days. That doesn't happen if the watch's date is wrong, or if a guest dived the day before the trip and skipped its last. A guest who made no dive on this trip can be given their last one's, and a lone dive before a reset, or a false start, can fill an earlier outing that they skipped.
- **A correction that's wrong but possible** is believed, and can mislead other watches too. And a row speaks for one recording: if you name a short dive over a longer one, name it for each computer that has both, or their clocks may be lined up by different dives.

## What's proved, and what's tested

The proofs run from the samples that were read to the logbooks and notes that are to be printed. They're about runs that finish, and don't rule out a panic. They don't show that a dive is on the right outing, or that a watch's offset from the boat's clock is the true one. [REVIEWS.md](REVIEWS.md) has cases where each is wrong.

**Cutting.** Proved: a recording's dives are unaltered parts of it, in order. A brief surfacing never splits one, unless the computer is reset during it. A long one always does. Whatever reaches 3 m or lasts 3 minutes is in a dive. That lesser dips are left out, and that a dive keeps its last meter up to the surface, are only tested.

**Matching.** Proved, of what the whole matching returns:
- Each dive matches at most one outing. Between resets, no outing gets two of a computer's dives. Later dives are never on earlier outings, even across a reset.
- Between resets, one offset puts each matched dive within the leeway of an outing that its guest is listed for. If a boat time was written, the offset is the one that it gives.
- At that offset, a dive can only go to the nearest of its guest's outings. If it starts within that outing's leeway, the outing isn't left empty. The exception is where a correction names that dive, or one that it would be out of order with.

Also proved, of the finished log, for watches with no boat time and no named dive:
- If a watch's own times have each of its dives within the leeway of one of its guest's outings, and nearer to that than to any other, no dive is matched to another outing. So with a right watch, a true roster and only this trip's dives, a skip shifts nothing.
- A dive that its watch dates within the roster's days is never logged off the roster and outside them.
- No two such computers of a guest's are both matched with dives that are found to be over 3 m apart. Measuring that is only tested.

Leaving every watch unmatched would meet those three. It's only tested that no others are stopped, which reason is given, which of two computers is stopped, and that a stopped watch settles no others.

It's only tested that the right offset is chosen, or any at all. Just one step of that choice is proved: with no other computer's profiles to go by, it doesn't pick between offsets that disagree and fill as many outings. Telling whether they disagree is only tested.

**Corrections.** Proved, of the rows as they were read, whenever a log is made:
- Each named dive is matched to its outing, and a second computer's recording never leaves that outing without a logged dive. That the watch was matched at all is checked on every run.
- A guest who sat out is in none of that outing's teams, and so has no dive matched to it. Someone who is found to have lost all their partners, and has a dive there or unmatched dives, is listed as not compared. Finding them is only tested.
- A dive from before the trip is left out with its computer's earlier ones. No other is, and their count is kept.
- All that's proved of matching still holds. That, and what follows, is about the dives and the teams that the corrections leave.

It's only tested that a row finds the dive that it means, that rows which can hold are accepted, which line is refused, that their order doesn't change the report, and that the page shows each correction.

**Clocks.** The report's offset is worked out after matching, and may differ from the one above. Proved: between resets, the logbook and the notes time all of a computer's dives by one offset, or else list them all as unmatched. That offset is never more than 5 minutes from what a written boat time gives. With no boat time, no limit is proved, and a dive's printed start can be outside its outing's leeway. The tighter limit in NOTES.md, and how the offset is worked out from partners' profiles and the roster, are only tested. That includes who went down together.

**Logbooks.** Proved: each dive is in its guest's logbook or among their unmatched dives, unless a row has an overlapping recording from their other computer in its place. That recording is never one that's found to be over 3 m from it, and the row's maximum is never more than 1.5 m short of the dive's. A row spans all the recordings that it's made from, and a logbook has nobody else's dives. Measuring how far apart two recordings are is only tested. So are that no dive is there twice, which recording is logged, that a row covers one with over 2 minutes more, and the averages, notes and breaks.

**Fast ascents.** Proved, for matched and unmatched dives alike:
- Wherever a dive's samples show a rise of 3 m or more that's too fast, at least part of it is noted for the guides. The note may instead be of an overlapping ascent on the diver's other computer, which is at least as fast and less than 3 m shorter.
- Each note has such a rise in it. Every part of the note is in such a rise, or is itself over the limit.

The exact depths and peak rate in a note, and its site, are only tested.

**Partners.** A "known" depth is one that was recorded, or the surface where the diver is taken to be out of the water. Proved, at the offsets that the report uses:
- If one partner has a dive on an outing, then either the other is listed as not compared, or both have one and the other's depth is known from the first going down to the last coming up.
- If neither partner has any recorded dive, both are listed as not compared.
- If both depths are known, each long time apart is noted, in full. With a second computer, that's each time that is apart whichever is read.
- Each note is long, begins with the partners apart, and never runs across more than 30 seconds together.
- A logged dive that isn't on the roster is listed as not compared, if it's within a day of an outing on which its diver had a partner.
- If a recording starts at depth, the diver's depth since their previous recording isn't known. The exceptions are where another of their recordings had begun by then, or the dive is on a later outing than the one that's compared.
- If a recording ends at depth, their depth until their next recording isn't known. The exceptions are where another of their recordings ran as late, or the dive is on an earlier outing.
- The depth below which a recording stops at depth is the one in the table above, given the dive's usual step.

The rest of which depths count as known is only tested, including the usual step, what's taken for a pause or a start at depth, and where two computers overlap. So are the reason that's given for not comparing, and the depths given for the worst moment. It's also only tested that time at an unknown depth isn't taken for time apart, and that nobody is listed as not compared without cause.

**A guest's page.** Proved: the page is made from that guest's logbook and fast ascents, and nobody else's. One step of its "Not compared" list is proved too: when the page asks about the guest or a partner, it gets at least one row if that diver couldn't be compared. For a partner, that's on an outing that the two shared.

It's only tested that the page asks about every partner, that it lists every such outing, and that the name finds the right guest. That the printed page agrees with the full report is only tested too, on generated trips and made-up weeks.

**Only tested:** reading the files and options, comparing profiles, and printing the report. With a wrong watch, that a skipped dive doesn't shift the later ones is tested on every pattern of skips over three days, and on made-up weeks whose truth is known (test/week.py). That wrong watches don't put partners apart is tested on those weeks and on generated clocks. No real dive computer's data has been tried. A week of 40 guests, sampled every second, takes 1 to 2 seconds and 65 MB, even with a correction for every guest on every outing. With a second such computer for every guest, it takes 7 seconds and 110 MB.
