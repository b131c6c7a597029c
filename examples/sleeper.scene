# Frost takes the dream from two corners, and the sleeper's face lingers.
size 960 540
frames 48
grain frost
seed 7

start point 60 500
start point 900 40

barrier line 4  300 539  300 260      # the bedpost
barrier ring 190 120 70 3             # the moon, which this seals off

protect ellipse 600 310 105 140       # her face
protect ellipse 600 280 70 24         # her eyes, which go last of all

at 8 5%
at 32 unprotected                     # only her face is left
at 36 unprotected                     # and it holds for a moment
