name,dive,outing
Cy,2027-01-06 08:02,2027-01-05 08:00
Cy,sat out,2027-01-04 08:00
Cy,sat out,2027-01-04 11:30
