module,offset_ms,drift_ppm,jitter_ms,delay_ms,loss_percent,deaf_from_s
north,250,40,0.2,2,0,
south,-1200,-25,0.2,2,20,
barge,40,10,0.2,14,5,
hill,3,120,0.2,2,0,60
east,0,0,0.2,2,0,0.5
