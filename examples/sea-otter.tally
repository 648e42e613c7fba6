boat Sea Otter
rope A1   50-100m  wet 380.5kg  spoiled 10% of wet  # mussel spat
rope A10  0-80m    drained 560kg
rope B1   55-100m  wet 390kg
rope B3   0-50m    wet 500kg  drained 400kg  loss 25% of wet
