boat Skua
date 2027-04-18
rope A2  0-100m  drained 700kg  spoiled 10% of drained
date 2027-04-19
rope B1  0-80m   wet 1.2t
