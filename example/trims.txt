MODULE  TRIM (ms)  EARLIEST (ms)  LATEST (ms)  RESULT
north       0.000         +1.790       +1.915  within tolerance
south       0.000         +1.816       +1.847  within tolerance
barge     +13.889         -0.056       +0.056  trimmed
hill       -5.159         -7.061       +7.059  trimmed
east        0.000              -            -  can't be checked

FAIL with these trims: 2 trimmed. 4 of 5 modules passed.
