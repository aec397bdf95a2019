cue,module,time_s,effect
1,north,2.0,opening comets
2,south,2.0,opening comets
3,barge,14.25,red peony
4,hill,31.5,"gold willow, slow"
5,east,47.125,crossette fan
6,north,88.0,blue ring
7,barge,121.75,silver palm
8,hill,176.4,finale brocade
9,south,178.0,finale salutes
