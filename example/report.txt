MODULE   PULSES  OFFSET (ms)  DRIFT (ppm)  CUES  RESULT
north   180/180     +250.012        +39.8     2  within tolerance
south   150/180    -1199.989        -25.1     2  within tolerance
barge   172/180      +40.009         +9.9     2  2 flagged
hill     60/180       +3.015       +119.8     2  1 flagged
east      1/180            -            -     1  unestimated

Flagged:
MODULE  CUE  SCRIPTED (s)  CORRECTED (s)  ERROR (ms)
barge   3       14.250000      14.263945     +13.945
barge   7      121.750000     121.763833     +13.833
hill    8      176.400000     176.387781     -12.219

Not checked:
MODULE  CUE  SCRIPTED (s)  REASON
east    5       47.125000  module unestimated

FAIL: 5 cues within 10 ms, 3 flagged, 1 not checked. 2 of 5 modules passed.
