# Reviews

## 2027-01-08, at a0928ec

Tried about 30 trips made by hand, on skips, resets, partial recordings, second computers, odd names and each gap that README.md names. Also tried 12,000 random trips of 2 to 6 guests, with changing partners and both true and false corrections. Those gave no panic, wrong outing or refused true correction, and reversing the files and the corrections changed nothing. On each, one guest's page agreed with the full report: no bug was found in `--guest`. With 24 guests and hundreds of old dives on their computers, a run took at most 12 s.

Below, watches are right, the roster is true, samples are 10 s apart and there are no boat times, unless it says otherwise. A "flat dive" takes 2 minutes to reach its depth, and stays there until 8 minutes before its end. It then takes 4 to reach 5 m, stops for 3, and surfaces in 1.

### Bugs, worst first

**1. A guest who skips a dive, and is apart from their partner on the next, is shifted onto the skipped one.**
- Input: Ann + Bo are listed for Reef at 08:00 and Wall at 11:30. Ann makes flat dives of 45 minutes, to 18 m and then 28 m. Bo skips Reef, and at Wall makes a flat dive of 45 minutes to 18 m.
- Right: Bo's dive is on Wall, with over half an hour 10 m from Ann, or else it's unmatched. SPEC.md says that a skip never shifts later dives onto the wrong outings.
- Seen: Bo is logged at Reef at 08:00, with "no dive recorded" at Wall and a watch "3 h 30 min 10 s ahead". Times apart says "none". Two dives shift by a whole day in the same way, if Ann goes to 18, 14, 28 and 24 m over two days, and Bo to 18 and 14 m on the second.

**2. A partner who comes up early is reported as having gone down late.**
- Input: Ann + Bo go down together at 08:00 and 12:00 on two days, for flat dives to 18, 25, 14 and 21 m. Ann's last 55 minutes, and Bo's 35, 30, 45 and 40.
- Right: both are in on the hour, and there are four notes, each of Bo leaving Ann below. The starts agree to the second on all four outings, and the ends don't. The program gives this answer once both have boat times.
- Seen: Ann is in at 07:51 and Bo at 08:08, and so on for each outing, with the watches 17 min 30 s apart. There are eight notes. Four have Ann alone for the first 18 minutes. One says "Ann at the surface and Bo at 12.9 m", though Ann was never up first. With a single shared dive, named by a correction, of 60 minutes for Ann and 20 for Bo, he's logged in at 08:40 for the 08:00 outing. On multilevel profiles, only 1 of 500 early ascents was misplaced.

**3. A second computer can take the deepest part of a dive out of the report, with no warning.**
- Input: at 08:00 Ann + Bo follow this course, in minutes and meters: (0, 0), (2.5, 35), (10, 35), (15, 14), (40, 12), (45, 5), (49, 5), (50, 0). `Ann.csv` has the first 20 minutes. `Ann (backup).csv`, sampled every 30 s, has it from minute 17. All three computers record a whole second dive at 12:00.
- Right: Ann's row shows the 35 m that she recorded, or at least says that it's only part of the dive.
- Seen: Ann's page says "08:16, 33 min, max 13.8 m", with no note and nothing under "Not compared". The 35 m is nowhere on it. NOTES.md does say that the longer recording is logged, but no owner would hand a diver this page.

**4. Partners who stayed together are noted as apart, when pairs change between outings.**
- Input: at 08:00 the teams are Ann + Bo and Cy + Dee, and at 12:00 Bo + Cy and Dee + Ann. Everyone makes the same flat dive of 45 minutes to 30 m, but takes 150 s to go down. The second of each pair is 15 s behind the first.
- Right: no note, since partners are never more than 3 m apart.
- Seen: two notes, each of 2 min 9 s: "Cy at 7.8 m and Dee at the surface" and "Ann at the surface and Dee at 7.8 m". They're still there with an exact boat time in every recording.

**5. A clock that goes back just after a boat time isn't refused, and the dives land on the wrong day.**
- Input: the roster of bug 2. Ann's first row is `2027-01-05 20:00,,2027-01-04 20:00`, as her watch is a day fast. She puts it right, and nobody writes `reset`. Her next rows are her only dives, on 2027-01-05 at 08:00 and 12:00. Bo makes all four.
- Right: a refusal, or a warning. Her second row is 12 hours before her first, and README.md says that the clock change which isn't found is one "after which the rows' times still move forward". If a boat time may stand above earlier samples, then it's that sentence that is wrong.
- Seen: exit 0, with both dives logged on 2027-01-04, which she skipped.

### Gaps, for the owner to decide

README.md or NOTES.md names these. Each was seen, and the report gave no warning of it.
- A computer that samples every 30 s and dies at 5 m gives a false note of 28 minutes "at the surface". One that wakes just above 15 m gives a false note of 3 to 6 minutes.
- A partner who is 8 minutes late on their only shared dive isn't noted. If it's one of two, the other gets two false notes.
- With true boat times, a partner who is 4 minutes late on both of two dives isn't noted, and it was the punctual one's watch that was moved. A boat time that's misread by 3 minutes gives two false notes on a single dive.
- A guest whose file holds only a similar trip from 200 days ago is given those dives as this trip's.
- If the roster has only a day that a pair skipped, their next day's dives are logged on it.
- A wrong but possible correction moves the guest's next dive too, even against a partner's profiles.

These do show in the report, but could still mislead.
- A reset during a surfacing of 3 minutes makes two dives, one of them unmatched, despite rule 4 in NOTES.md.
- A pause of 12 minutes at depth makes two dives. The part with the 35 m in it is "not on the roster", and the outing's row says 14.2 m.
- A file with depths under `depth_ft` and an empty `depth_m` column is read as having "no dives".
- `Ann.csv` and `ann.csv` are taken as two computers. A correction for a time that both have is refused as "more than one dive", and neither cure in the message can help.
