LOGBOOKS

Ann: 4 dives, 3 h 32 min
  Date        In     Site          With      Time     Max  Average        Break  Notes
  2027-01-04  08:00  Shark Reef    Bo, Cy  52 min  18.5 m    9.9 m            -
  2027-01-04  11:35  Jackson Reef  Bo, Cy  54 min  29.1 m   16.2 m   2 h 43 min  1 surfacing
  2027-01-05  07:57  Thistlegorm   Bo, Cy  52 min  23.4 m   13.8 m  19 h 29 min
  2027-01-05  11:30  Dunraven      Bo, Cy  54 min  27.6 m   20.4 m   2 h 41 min

Bo: 4 dives, 3 h 32 min
  Date        In     Site          With       Time     Max  Average        Break  Notes
  2027-01-04  08:00  Shark Reef    Ann, Cy  52 min  18.5 m   10.0 m            -
  2027-01-04  11:35  Jackson Reef  Ann, Cy  54 min  28.7 m   15.8 m   2 h 43 min  1 surfacing
  2027-01-05  07:57  Thistlegorm   Ann, Cy  52 min  32.6 m   16.2 m  19 h 28 min
  2027-01-05  11:29  Dunraven      Ann, Cy  54 min  27.8 m   20.7 m   2 h 41 min

Cy: 2 dives, 1 h 46 min
  Date        In     Site          With       Time     Max  Average       Break  Notes
  2027-01-04  -      Shark Reef                                                  no dive recorded
  2027-01-04  -      Jackson Reef                                                no dive recorded
  2027-01-05  07:57  Thistlegorm   Ann, Bo  52 min  23.3 m   13.8 m           -
  2027-01-05  11:29  Dunraven      Ann, Bo  54 min  27.9 m   20.6 m  2 h 41 min

FOR THE GUIDES

Ascents faster than 10.0 m/min
  2027-01-05 11:33  Dunraven  Cy  27.9 m to 19.7 m in 30 s, at up to 16.4 m/min

Partners over 5.0 m apart for 2 min or more
  2027-01-05 08:06  Thistlegorm  Bo and Cy   9 min 49 s, at worst Bo at 26.8 m and Cy at 16.4 m
  2027-01-05 08:06  Thistlegorm  Ann and Bo  9 min 47 s, at worst Ann at 17.8 m and Bo at 28.2 m

Not compared with their partners
  2027-01-04 08:00  Shark Reef    Cy  no dive recorded
  2027-01-04 11:30  Jackson Reef  Cy  no dive recorded

Watches, against the boat's clock
  Ann                56 s ahead
  Bo                 3 h 30 min 3 s behind
  Bo, after reset 1  9866 d 6 h 44 min 54 s behind
  Cy                 1 d 5 min 23 s ahead
