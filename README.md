# divelog

divelog turns divers' depth recordings into a boat's dive log. It's for a trip operator who has collected a recording from each guest's dive computer, and finds that their clocks don't agree.

It cuts the recordings into dives, matches those to the boat's roster, and prints a logbook for each guest. For the guides, it lists fast ascents and the times that partners drifted apart in depth. The report is a record for review, and not a tool for planning dives.

## Try it

Build the command, and give it a roster and everyone's recordings:

    stet build -o tmp/divelog
    tmp/divelog example/roster.csv example/recordings/*.csv

That prints [example/report.txt](example/report.txt). Cy skipped the first day, and Cy's computer is a day fast, but the dives still land in the right place:

    Cy: 2 dives, 1 h 46 min
      Date        In     Site          With       Time     Max  Average       Break  Notes
      2027-01-04  -      Shark Reef                                                  no dive recorded
      2027-01-04  -      Jackson Reef                                                no dive recorded
      2027-01-05  07:57  Thistlegorm   Ann, Bo  52 min  23.3 m   13.8 m           -
      2027-01-05  11:29  Dunraven      Ann, Bo  54 min  27.9 m   20.6 m  2 h 41 min

The guides' part follows the logbooks. It also says who couldn't be compared with their partners, and how wrong each clock was.

## Words used here

- An **outing** is one planned dive on the roster, with a start and a site. Guests who share a team on it are **partners**.
- The **leeway** is how early or late a dive may start and still belong to its outing. It's 30 minutes unless you change it.
- A **watch** is a dive computer's clock, and its **offset** is how far it's ahead of the boat's clock.
- A **reset** is a change to that clock, by hand or by a new battery. The computer counts as a new watch after each one.
- A **boat time** is a note in a recording of what the boat's clock showed at that moment. It gives that watch's offset.

## The files

The **roster** has a row for each team on each outing, with the time that they were to enter the water. A guest who sat a dive out may stay on it.

    start,site,divers
    2027-01-04 08:00,Shark Reef,Ann + Bo
    2027-01-04 08:00,Shark Reef,Cy + Dee

A **recording** holds one computer's samples, and is named for its guest, as `Ann.csv` is. A second computer's could be `Ann (backup).csv`. It needs a `time` column, by the watch, and either `depth_m` or `depth_ft`.

    time,depth_m,clock
    2027-01-04 07:00:10,1.8,
    2027-01-04 07:00:20,4.1,
    2000-01-01 00:00:00,0,reset
    2000-01-06 09:12:00,,2027-01-10 18:00

The `clock` column is optional. Write `reset` there on the first row after a reset, or write a boat time, as in the last row above. You'll rarely need a boat time, even for a wrong date or a reset. A row may leave off its last cells, so you can add this column without editing the other rows. Other columns aren't used, but no two columns may share a name.

## Options

| Option | Default | What it gives |
|-|-|-|
| `--corrections FILE` | | a file of corrections, as described below |
| `--guest NAME` | | the one guest whose page to print |
| `--surfacing` | `10m` | the longest surfacing that doesn't end a dive |
| `--leeway` | `30m` | how early or late a dive may start for its outing |
| `--ascent-rate` | `10` | the fastest rise of 3 m or more that isn't noted, in meters a minute |
| `--apart` | `5` | the greatest depth between partners that isn't noted, in meters |
| `--apart-for` | `2m` | how long partners have to be apart for it to be noted |

A guest's page has their logbook and the guides' rows that concern them. It still needs everyone's files, since the others' dives help to match theirs:

    tmp/divelog --guest Cy example/roster.csv example/recordings/*.csv

The command exits with 0 once the report is printed, even if some dives are unmatched. It exits with 1 for a mistake in a file, with 2 for a wrong option, an unknown `--guest` or an unreadable file, and with 3 if output was lost.

## When dives are unmatched

The program slides a watch's dives along the guest's outings as one piece, so a skipped outing leaves a gap. The offset that fills the most outings wins, and a close call goes to the one whose depth profiles look most like the other divers'. Partners' watches are then lined up by their profiles, before their depths are compared.

If the evidence is unclear or conflicting, the program doesn't guess. It lists those dives as unmatched, by the watch's own times, and gives its reason at the end of the report. You can settle that with a boat time, or with a file of corrections such as [example/corrections.csv](example/corrections.csv):

    name,dive,outing
    Cy,2027-01-06 08:02,2027-01-05 08:00
    Cy,sat out,2027-01-04 08:00
    Cy,sat out,2027-01-04 11:30

Pass it with the other files:

    tmp/divelog --corrections example/corrections.csv example/roster.csv example/recordings/*.csv

The `name` is a recording's. The `dive` is any time during the dive by that watch, and the `outing` is its start on the roster. If a watch showed the same time twice, add a `reset` column that says how many resets came before the dive. There are three kinds of row, and they may come in any order.

- A row with a dive and an outing matches them, whatever else the recordings suggest. That's a **named dive**, and the watch's other dives follow it. If one of those could still be on either of two outings, you're asked to name it too.
- A row with `sat out` as its dive takes that guest off the outing.
- A row with `before trip` as its outing leaves out that dive and its computer's earlier ones. The logbook says how many there were.

If a row is malformed or can't hold, there's no report, and the message gives the first such line.

## Limits

No real dive computer's data has been tried. These are the known ways in which the report can mislead.

### Matching dives to outings

- Matching relies on the roster. If that lacks outings or is out by more than the leeway, dives can land on the wrong ones. That happened in 4 of 600 made-up weeks with such a roster, and in none of 600 with a true roster and whole recordings of just that trip.
- Dives from before the trip can be taken for this trip's, especially if the watch was never set or the guest skipped dives. With the week before on watches that were never set, 9 of 100 made-up weeks had a wrong match. So export only this trip's dives, or mark the others `before trip`.
- With a wrong watch, a guest who skips a dive and strays from their partner on the next can be shifted. A false start, or a lone dive before a reset, can also fill a skipped outing.
- A watch that's wrong by the time between two outings, such as a day, may be left unmatched, along with the watches that only it would settle.
- A clock change with no `reset` is only refused if a row's time falls behind an earlier sample's, or if boat times on both sides of it disagree. So a clock that's set forward, or set back just after a boat time, isn't refused, and its dives may be on the wrong outings.
- A correction that's wrong but possible is believed, and can mislead other watches.

### Lining up clocks

- A partner who goes down late can look like a wrong watch, or on a level dive like one who left early. That can hide a true note or give a false one. Other shared dives help, and so do boat times in both recordings.
- Even with both boat times, a delay of under 2 minutes is put down to the clocks, and so is one of up to 5 minutes on two outings. A boat time that's misread by 2 minutes or more can give a false note, if its watch shared only one dive.
- Boat times between two resets are only held to within 5 minutes of the first, and not of each other.
- A partner who leaves up to 2 minutes early can move a watch by as much. If two recordings share only part of a dive, a watch can be minutes wrong.
- A dip both before and after a dive can set a watch minutes wrong and give false notes, even with boat times.
- When pairs change between outings, entries that are seconds apart can add up to false notes.

### Reading dives

- A logbook says when a recording starts or stops at depth. One that starts, stops or pauses in shallow water is taken to have been at the surface, which can give a false note or hide a true one. [NOTES.md](NOTES.md) gives the depths.
- Two dips can make a dive. A reset during a surfacing, or a long pause, makes one dive two.
- An ascent's top rate can be below its average.

### Second computers

- Two recordings within 3 m of each other on average are taken for one dive, so an unworn backup's similar dive can lengthen or deepen a logbook row. A row can also lack up to 2 minutes and 1.5 m of the other recording.
- Two computers that share no whole dive may be lined up wrongly, and then give a row of the wrong length or seem to disagree. If you name a short dive over a longer one, name it for each computer that has both.
- Partners are compared with one computer at a time. A main computer's shallow pause outranks its backup, so the diver seems to be at the surface.

### Reading files

- A file that's cut inside its last depth can give a false ascent.
- Two columns with one name are refused, even if they're unused. An empty `depth_m` column hides `depth_ft`.
- Two ditto marks (`"`) join the rows between them into one.
- `Ann.csv` and `ann.csv` are taken for two computers.

## What's proved, and what's only tested

A proof covers every input, and a test covers only the cases that it tries. The proofs run from the samples that were read to the logbooks and notes that are to be printed. They don't rule out a crash, and **they don't show that a dive is on the right outing, or that an offset is the true one.**

### Cutting recordings into dives

It's proved that dives are unaltered parts of their recording, in order, and that whatever reaches 3 m or lasts 3 minutes is in one. A long surfacing always splits a dive, and a brief one never does unless the computer is reset during it.

It's only tested that lesser dips are left out, and that a dive keeps its last meter.

### Matching and clocks

These are proved:
- Each dive matches at most one outing, and no outing gets two dives from one watch. A computer's later dives are never on earlier outings, even across a reset.
- One offset puts all of a watch's matched dives within the leeway of their guest's outings. At that offset, a dive only goes to the nearest of those, and an outing that a dive is due on isn't left empty. A named dive can overrule those last two.
- The report times all of a watch's dives by one offset, which is within 5 minutes of what its first boat time gives. That offset is worked out after matching, so a printed start can be outside the leeway.

These are proved for watches with no boat time and no named dive:
- If a watch's own times have every dive within the leeway of one nearest outing, none is matched to another. So with a right watch, a true roster and only this trip's dives, a skip shifts nothing.
- A dive that its watch dates within the roster's days is never logged off the roster and outside them.
- A guest's two computers are never both matched with dives that are found to be over 3 m apart.

Leaving every dive unmatched would meet all of those. So it's only tested that a match is found, that it's the right one, that the right reason is given if there's none, and that partners' watches are lined up well. Measuring how far apart two recordings are is only tested too.

### Corrections

It's proved that each named dive is matched to its outing, and that a second computer never leaves that outing empty. That its watch was matched at all is checked on every run. It's also proved that a guest who sat out has no dive on that outing, and that just the dives from before the trip are left out, and are counted. The other proofs hold for the dives and teams that remain.

It's only tested that a row finds the dive that it means, that the right rows are refused, and that their order doesn't matter.

### Logbooks

It's proved that a logbook has nobody else's dives, and that each of its guest's is logged or listed as unmatched. An overlapping recording from their other computer may stand in for one, but never if it's found to be over 3 m from it. A row spans the recordings that it's made from, and its maximum is never over 1.5 m short of a dive that it stands for.

It's only tested that no dive is logged twice, and that the right recordings are used. Averages, breaks and a row's notes are only tested too.

### Fast ascents

It's proved that wherever a dive's samples rise 3 m or more too fast, at least part of that is noted, even if the dive is unmatched. The note may come from the diver's other computer, if that ascent is at least as fast and less than 3 m shorter. Each note contains such a rise, and any other part of it is over the limit too.

A note's exact depths, top rate and site are only tested.

### Partners

A depth is known if it was recorded, or if the diver is taken to be at the surface. These are proved, at the offsets that the report uses:
- If one partner dived on an outing, either the other's depth is known throughout, or the other is listed as not compared.
- If both depths are known throughout, each long time apart is noted in full. With a second computer, that covers the times that are apart whichever is read.
- Each note is long, begins with the partners apart, and never runs across more than 30 seconds together.
- Two partners with no recorded dives are listed as not compared. So is a guest who dived when all their partners are found to have sat out, and so is a dive that's off the roster within a day of an outing with a partner.
- The time that's missing before a start at depth, or after an end at depth, isn't taken as known on that dive's outing. That leaves out the cases where another of the diver's recordings had begun by that start, or ran as late as that end. The depth that makes an end "at depth" is proved too, given the usual time between samples.

The rest of which depths count as known is only tested, including pauses and what's a start at depth. So are the reason that's given for not comparing, and the depths at a note's worst moment. It's also only tested that an unknown depth is never taken for time apart, and that nobody is listed without cause.

### A guest's page

It's proved that the page is made from that guest's logbook and fast ascents, and nobody else's. When it asks whether the guest or a partner was compared, it gets at least one row if they weren't.

It's only tested that the name finds the right guest, that the page asks about every partner, and that it agrees with the full report.

### Everything else

Reading the files and options, comparing profiles and printing the report are only tested. The tests include every pattern of skips over three days, and made-up weeks whose truth is known. A week of 40 guests, sampled every second, takes 1 to 2 seconds, or 4 to 5 if each has two computers.

## Working on the code

[NOTES.md](NOTES.md) has the rules that must always hold, and the finer ones that this page leaves out. These commands run the proofs and the tests:

    stet prove --thorough
    stet test --thorough --scripts

In the code, a *device* is a computer, and a *series* is its dives between two resets. A *checked* watch has a boat time, and a *dated* dive has a time on the boat's clock. A run goes through the modules in src/ in this order:

1. `roster`, `recording` and `corrections` read the files, and `dives` cuts the recordings into dives.
2. `log` makes the boat's log. It has `matching` put dives on outings and `clocks` set the offsets, and does both again whenever `vetting` stops a match.
3. `merging` joins several computers' recordings of a dive, and `logbook` lists a guest's dives.
4. `review` finds what the guides should see, and `report` lays it all out.

Each module's tests are beside it, and share the helpers in src/fixtures.tests. The tests of the whole command are in src/main.tests and src/scenes/, and the scripts in test/ try the built program.
