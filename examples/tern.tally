# North site, morning tide
boat Tern
rope A1  0-50m   wet 400kg  drained 340kg  loss 15% of wet  spoiled 4% of drained
rope A2  0-100m  wet 1.2t   loss 20% of wet
rope B1  0-60m   wet 510kg
rope B2  0-40m   wet 300kg  drained 255kg  loss 15%
