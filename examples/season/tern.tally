boat Tern
date 2027-04-09
rope A1  0-50m    wet 400kg  drained 340kg
date 2027-04-12
rope A1  50-100m  wet 450kg  loss 20% of wet
date 2027-05-14
rope A1  0-50m    wet 250kg  # cut again, five weeks on
