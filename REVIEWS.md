# Reviews

## 2027-01-07, at 5dbb088

One bug, in how a dissolve looks. None was found in the counts, the protection or the files.

### What was tried
- 6,000 small random scenes against a model that was written from README.md and NOTES.md, with every
  shape, grain, matte format and kind of amount, and shapes in parts. The refusals, each frame's
  count, the order of the shapes, the sealed areas, the master and the report's closing lines agreed.
  Four were skipped, where the model expected a refusal for an `at` that it hadn't written.
- Odd blanks, line ends, encodings, names and numbers in a scene, and damaged mattes.
- Scenes, mattes and folders reached through links and `..`, odd folder names, names that differ from
  a mask's only in case, a mask cut short, a master as a matte, and one folder inside another.
- Two runs at once, runs killed while saving, and a save that fails.
- 65,536 frames, 65,535 pixels across, 8K, and at 4K 20,000 parts or 1,000 long barriers.
- Nested rings, rushed areas and a start inside a protected shape, by eye.

### Bug: a small sealed area vanishes at once if the scene has another, larger one

    size 960 540
    frames 24
    start point 0 270
    barrier ring 160 120 40 3
    barrier line 3 720 0 720 539
    at 23 unprotected

**The right answer:** the inside of the ring fades over several frames. It's 4,669 pixels, and the
open picture is 385,211. NOTES.md says "A sealed area that's under a quarter of the open picture's
size overlaps the end of it, so that it doesn't vanish at once." Without the wall's line, it does:
it goes in frames 18 to 23.

**What it did:** the inside of the ring is whole in frame 17, and all gone in frame 18. The report
only says `sealed areas: frames 18 to 23`.

Both areas may be under a quarter. With 48 frames and `at 47 unprotected`, the ring alone takes 12
frames. With `barrier ring 760 300 140 3` in place of the wall, it takes 2.

### For the owner to decide
These follow README.md and NOTES.md, or aren't ruled out by them, but could hurt.

1. **A retouched frame is lost without a word.** Paint a pixel of `frame_00001.ppm` black and run
   again: the frame still has a mask's form, so it's replaced.
2. **A save that fails has already removed the earlier masks.** With a limit on a file's size
   standing in for a full disk, the run exits with 2 and leaves the folder empty.
3. **A binary matte whose header has Windows line ends is read a byte out of step, with no warning.**
   `P5\r\n4 1\r\n255\r\n` and then 255, 0, 0, 0 protects the second pixel, and not the first. That's
   the format's rule, but the byte left over at the end is ignored.
4. **Eyes that are named before the face aren't saved by a part that comes after it** (the open
   question in NOTES.md). With `protect eyes: point 3 0`, `protect face: rectangle 2 0 6 1` and
   `protect eyes: point 6 0`, both eyes go with the face. The report does say `wholly inside later
   shapes`.
5. **A rushed area opens far ahead of the front,** and the warning only speaks of what's left for the
   final frame. With `size 10 1`, `frames 3`, `start point 0 0` and `barrier point 7 0`, frame 2 has
   lost pixels 8 and 9, while 4 to 7 are whole. A scene with a sealed area is rushed by default
   unless it protects about a frame's worth of pixels.
6. **Some scenes are slower than README.md suggests.** Two frames at 4K take 4.5 seconds with no
   shapes, and 8 with `grain frost`. They take 64 with `grain frost 1`, 26 with 20,000 tiny triangles
   as parts, and 24 with 1,000 barrier lines from top to bottom.
