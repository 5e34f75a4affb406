An inlet must show 80% of the surge and lag at most 120 s, for 30 days of the fastest clogging.
These figures are for clean inlets.

inlet   ripple  tidal lag  surge shown  mean error  rms error   good for  verdict
10 mm   2.5 mm      197 s          75%     -6.8 mm    21.3 mm      never  hides the surge
15 mm   5.6 mm       88 s          89%     -6.9 mm    13.5 mm    20 days  clogs too soon
20 mm  10.0 mm       49 s          95%     -7.0 mm    11.1 mm    67 days  RECOMMENDED
25 mm  15.6 mm       31 s          98%     -7.0 mm    10.1 mm   114 days  acceptable
30 mm  22.3 mm       22 s          99%     -7.0 mm     9.6 mm   161 days  acceptable
40 mm  39.0 mm       12 s          99%     -7.1 mm     9.2 mm   255 days  acceptable
60 mm  80.9 mm        5 s         100%     -7.4 mm     9.3 mm  365+ days  acceptable

The inlet was above water for 21 of 250 logged values, which are invalid and left out.
Over a year the inlet is dry for 3% of the time, and the limit is 5%.
Past 30 days, an acceptable inlet's life is an estimate, which can be too long.
To have it tried on every day, list that inlet alone.

Fit the 20 mm inlet, and clean it every 67 days.
At each rate of clogging, it's good for:
  cool season  0.8 mm a month  135 days
  warm season  1.6 mm a month   67 days
