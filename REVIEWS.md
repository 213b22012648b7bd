# Reviews

Bugs 1, 2, 3, 6 and 7 have since been fixed. The others are open.

## 2027-01-08, at a0928ec

Tried about 30 trips made by hand, on skips, resets, partial recordings, second computers, odd names and each gap that README.md names. Also tried 12,000 random trips of 2 to 6 guests, with changing partners and both true and false corrections. Those gave no panic, wrong outing or refused true correction, and reversing the files and the corrections changed nothing. On each, one guest's page agreed with the full report: no bug was found in `--guest`. With 24 guests and hundreds of old dives on their computers, a run took at most 12 s.

Below, watches are right, the roster is true, samples are 10 s apart and there are no boat times, unless it says otherwise. A "flat dive" takes 2 minutes to reach its depth, and stays there until 8 minutes before its end. It then takes 4 to reach 5 m, stops for 3, and surfaces in 1.

### Bugs, worst first

**1. A guest who skips a dive, and is apart from their partner on the next, is shifted onto the skipped one.**
- Input: Ann + Bo are listed for Reef at 08:00 and Wall at 11:30. Ann makes flat dives of 45 minutes, to 18 m and then 28 m. Bo skips Reef, and at Wall makes a flat dive of 45 minutes to 18 m.
- Right: Bo's dive is on Wall, with over half an hour 10 m from Ann, or else it's unmatched. SPEC.md says that a skip never shifts later dives onto the wrong outings.
- Seen: Bo is logged at Reef at 08:00, with "no dive recorded" at Wall and a watch "3 h 30 min 10 s ahead". Times apart says "none". Two dives shift by a whole day in the same way, if Ann goes to 18, 14, 28 and 24 m over two days, and Bo to 18 and 14 m on the second.

**2. A partner who comes up early is reported as having gone down late.**
- Input: Ann + Bo go down together at 08:00 and 12:00 on two days, for flat dives to 18, 25, 14 and 21 m. Ann's last 55 minutes, and Bo's 35, 30, 45 and 40.
- Right: both are in on the hour, and there are four notes, each of Bo leaving Ann below. The starts agree to the second on all four outings, and the ends don't. The program gives this answer once both have boat times.
- Seen: Ann is in at 07:51 and Bo at 08:08, and so on for each outing, with the watches 17 min 30 s apart. There are eight notes. Four have Ann alone for the first 18 minutes. One says "Ann at the surface and Bo at 12.9 m", though Ann was never up first. With a single shared dive, named by a correction, of 60 minutes for Ann and 20 for Bo, he's logged in at 08:40 for the 08:00 outing. On multilevel profiles, only 1 of 500 early ascents was misplaced.

**3. A second computer can take the deepest part of a dive out of the report, with no warning.**
- Input: at 08:00 Ann + Bo follow this course, in minutes and meters: (0, 0), (2.5, 35), (10, 35), (15, 14), (40, 12), (45, 5), (49, 5), (50, 0). `Ann.csv` has the first 20 minutes. `Ann (backup).csv`, sampled every 30 s, has it from minute 17. All three computers record a whole second dive at 12:00.
- Right: Ann's row shows the 35 m that she recorded, or at least says that it's only part of the dive.
- Seen: Ann's page says "08:16, 33 min, max 13.8 m", with no note and nothing under "Not compared". The 35 m is nowhere on it. NOTES.md does say that the longer recording is logged, but no owner would hand a diver this page.

**4. Partners who stayed together are noted as apart, when pairs change between outings.**
- Input: at 08:00 the teams are Ann + Bo and Cy + Dee, and at 12:00 Bo + Cy and Dee + Ann. Everyone makes the same flat dive of 45 minutes to 30 m, but takes 150 s to go down. The second of each pair is 15 s behind the first.
- Right: no note, since partners are never more than 3 m apart.
- Seen: two notes, each of 2 min 9 s: "Cy at 7.8 m and Dee at the surface" and "Ann at the surface and Dee at 7.8 m". They're still there with an exact boat time in every recording.

**5. A clock that goes back just after a boat time isn't refused, and the dives land on the wrong day.**
- Input: the roster of bug 2. Ann's first row is `2027-01-05 20:00,,2027-01-04 20:00`, as her watch is a day fast. She puts it right, and nobody writes `reset`. Her next rows are her only dives, on 2027-01-05 at 08:00 and 12:00. Bo makes all four.
- Right: a refusal, or a warning. Her second row is 12 hours before her first, and README.md says that the clock change which isn't found is one "after which the rows' times still move forward". If a boat time may stand above earlier samples, then it's that sentence that is wrong.
- Seen: exit 0, with both dives logged on 2027-01-04, which she skipped.

### Gaps, for the owner to decide

README.md or NOTES.md names these. Each was seen, and the report gave no warning of it.
- A computer that samples every 30 s and dies at 5 m gives a false note of 28 minutes "at the surface". One that wakes just above 15 m gives a false note of 3 to 6 minutes.
- A partner who is 8 minutes late on their only shared dive isn't noted. If it's one of two, the other gets two false notes.
- With true boat times, a partner who is 4 minutes late on both of two dives isn't noted, and it was the punctual one's watch that was moved. A boat time that's misread by 3 minutes gives two false notes on a single dive.
- A guest whose file holds only a similar trip from 200 days ago is given those dives as this trip's.
- If the roster has only a day that a pair skipped, their next day's dives are logged on it.
- A wrong but possible correction moves the guest's next dive too, even against a partner's profiles.

These do show in the report, but could still mislead.
- A reset during a surfacing of 3 minutes makes two dives, one of them unmatched, despite rule 4 in NOTES.md.
- A pause of 12 minutes at depth makes two dives. The part with the 35 m in it is "not on the roster", and the outing's row says 14.2 m.
- A file with depths under `depth_ft` and an empty `depth_m` column is read as having "no dives".
- `Ann.csv` and `ann.csv` are taken as two computers. A correction for a time that both have is refused as "more than one dive", and neither cure in the message can help.

## 2027-01-08, a second review, at c8ceeb2

The code is the same as above, so this looked elsewhere, and numbers its bugs on from 5. Tried about 30 trips made by hand, on spare computers, back-to-back weeks, dips around a dive and uneven ascents, and 800 made-up weeks of 8 guests on the first two of those. Also tried cut files, encodings, separators, stray quotes, the years 0 to 9999 and extreme options. Nothing panicked. With 2,000 old dives on a computer, a reset before every dive, or 24 guests in one team, a run took under 2 s.

The terms are as above. "The usual trip" has Ann + Bo at Reef and Wall on 2027-01-04, and at Wreck and Bay on the next day, at 08:00 and 12:00. They make flat dives of 45 minutes together, to 18, 25, 14 and 21 m.

### Bugs, worst first

**6. A guest's dives vanish from the report, when their other computer holds different dives.**
- Input: the usual trip, whole in `Ann.csv` and `Bo.csv`. `Ann (backup).csv` wasn't worn, and has only four flat dives of 60 minutes to 8 m, at the same hours a week earlier.
- Right: Ann's logbook has her dives to 18, 25, 14 and 21 m, which are Bo's sample for sample, and there's no time apart. By rule 4 in NOTES.md, no dive is lost.
- Seen: "Ann: 4 dives", each of 1 h to 8.0 m. None of her real dives is anywhere, even as unmatched. There are four false notes of "Ann at 8.0 m and Bo at the surface". With just the first day's outings and dives, the same happens if the backup's are 200 days old.
- It needs no old dives. With just Reef and Wall, let `Ann.csv` have only Reef, and `Ann (spare).csv` only Wall, 45 minutes to 19 m. Bo goes to 19 m there too, for 35 minutes. Ann should have two dives. She has "1 dive" and "no dive recorded" at Wall, and Bo's leaving her isn't noted. In 400 made-up weeks of 18 multilevel outings, though, a spare's one dive was never lost.

**7. Partners who stay for a second week, and skip one dive, get the first week's dives as this trip's.**
- Input: the usual trip, but both skip Wall. Both files begin with four flat dives of 45 minutes to 35 m, at the same hours a week earlier.
- Right: their three dives are on Reef, Wreck and Bay, or else unmatched. SPEC.md says that a skip never shifts later dives.
- Seen: all four outings, even Wall, have a dive to 35 m. The real dives are "not on the roster" on 2027-01-11 and 12, after the trip, and aren't listed as not compared. The watch is "6 d 23 h 59 min 50 s behind". It's the same if Cy + Dee are aboard and make the four true dives, which the real ones match exactly.
- README.md warns of old dives, but gives the risk as up to 8 in 500. With 8 guests, 18 outings and other profiles in the first week, this happened in 100 of 100 made-up weeks. Without the skip, it happened in none. True `sat out` rows put the small case right, but README.md says that a guest who sat out may stay on the roster.

**8. A dip before and after a dive puts partners apart who stayed together, even with exact boat times.**
- Input: the usual trip. Ann also dips to 1.5 m for 20 s, 7 minutes before each dive and 7 minutes after it, as a guide does to check the current and the mooring.
- Right: no note, since they're never more than 1.5 m apart, and the watches agree.
- Seen: the watches are set 2 minutes apart, and there are seven notes, such as "Ann at the surface and Bo at 18.0 m". Multilevel profiles give four. With a true boat time in both files, Ann's watch is still moved, to "2 min behind", and all seven remain. It's enough that Ann dips 8 minutes before Reef and Bo 8 minutes after: on a trip of one day, that gives two false notes there and two on Wall.

**9. A fast ascent's top rate can be lower than its average.**
- Input: a dive that's level at 20 m, has the samples 20.0, 17.1, 16.6 and 13.7, and is then level again.
- Right: at least 12.6 m/min, since that's 6.3 m in 30 s.
- Seen: "20.0 m to 13.7 m in 30 s, at up to 10.2 m/min", which reads as barely over the limit.

**10. Two boat times that are 10 minutes apart are accepted, if a third comes first.**
- Input: one recording with no reset, whose watch times of 06:00, 07:00 and 10:00 have the boat times 06:00, 07:05 and 09:55.
- Right: a refusal. NOTES.md says that two boat times have to agree within 5 minutes.
- Seen: exit 0, and the watch is "on time".

**11. A recording is refused over columns that aren't used.**
- Input: the header `time,depth_m,pressure,pressure`, as from a computer with two tanks.
- Right: a report, as README.md says that other columns are ignored.
- Seen: exit 1, with "two columns have the same name".

### Gaps, for the owner to decide

Each was seen, and follows from a rule in README.md or NOTES.md or from how CSV is read.
- A file that's cut short inside its last depth, so that `28.0` becomes `2` with no newline, is taken as whole. The diver gets a false ascent at 156 m/min and 21 minutes "at the surface", and nothing says that the recording stops at depth.
- If Ann's main computer pauses at 3 m on the way down, until minute 9, she's noted "at the surface" for 8 minutes, though her matched backup has her beside Bo at 18 m. Swapping the two files' names removes the note.
- Two dips of 20 s to 1.5 m, 4 minutes apart, make a dive. A guest who only checks their weights and then sits out is logged on that outing, with an average depth of 0.1 m.
- Two ditto marks (`"`) in a column join all the rows between them into one. In a recording's unused column, that drops those samples. In the roster's `site`, it drops a team, and shows only as a garbled site.
