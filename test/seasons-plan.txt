Cleanings of the 25 mm inlet, last cleaned on 2027-06-01:

clean by       after  opening  if it's missed
2027-10-17  138 days  17.6 mm  fails the lag limit on 2027-11-01 (cyclones)
2027-12-22   66 days  18.8 mm  fails the lag limit on 2028-01-06 (cyclones)
2028-02-19   59 days  18.7 mm  fails the lag limit on 2028-03-05 (cyclones)
2028-07-11  143 days  13.5 mm  fails the lag limit on 2028-07-26 (trade winds)
