# Smoke takes the dream, then the sleeper's painted face, and her eye is held before it goes.
size 960 540
frames 48
grain smoke
seed 7

start point 60 500

protect face: matte her face.pgm      # beside this file, and stretched to fill the picture
protect eye: ellipse 565 245 26 10

at 26 unprotected                     # only her face is left
at 30 0% of face                      # and it holds for a moment
at 40 100% of face                    # only her eye is left
at 44 0% of eye                       # and it holds until here
