# The sleeper's face goes, and her two eyes are held and then go as a pair.
size 960 540
frames 48
grain frost
seed 4
start point 60 500

protect face: matte her face.pgm
protect eyes: ellipse 560 280 22 10
protect eyes: ellipse 640 280 22 10

at 26 unprotected
at 36 100% of face                    # only her two eyes are left
at 40 0% of eyes                      # and they hold until here
at 44 50% of eyes                     # half of the pair is gone
