# The picture burns away from one corner, and her face lingers.
size 320 180
frames 6
grain paper
start point 0 179
protect face: ellipse 200 90 35 45
at 4 unprotected
