start,site,divers
2027-01-04 08:00,Shark Reef,Ann + Bo + Cy
2027-01-04 11:30,Jackson Reef,Ann + Bo + Cy
2027-01-05 08:00,Thistlegorm,Ann + Bo + Cy
2027-01-05 11:30,Dunraven,Ann + Bo + Cy
