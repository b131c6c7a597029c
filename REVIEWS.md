# Reviews

## 2027-01-07, at 5dbb088

One bug, in how a dissolve looks. None was found in the counts, the protection or the files.

### What was tried
- 6,000 small random scenes against a model that was written from README.md and NOTES.md, with every
  shape, grain, matte format and kind of amount, and shapes in parts. The refusals, each frame's
  count, the order of the shapes, the sealed areas, the master and the report's closing lines agreed.
  Four were skipped, where the model expected a refusal for an `at` that it hadn't written.
- Odd blanks, line ends, encodings, names and numbers in a scene, and damaged mattes.
- Scenes, mattes and folders reached through links and `..`, odd folder names, names that differ from
  a mask's only in case, a mask cut short, a master as a matte, and one folder inside another.
- Two runs at once, runs killed while saving, and a save that fails.
- 65,536 frames, 65,535 pixels across, 8K, and at 4K 20,000 parts or 1,000 long barriers.
- Nested rings, rushed areas and a start inside a protected shape, by eye.

### Bug: a small sealed area vanishes at once if the scene has another, larger one

    size 960 540
    frames 24
    start point 0 270
    barrier ring 160 120 40 3
    barrier line 3 720 0 720 539
    at 23 unprotected

**The right answer:** the inside of the ring fades over several frames. It's 4,669 pixels, and the
open picture is 385,211. NOTES.md says "A sealed area that's under a quarter of the open picture's
size overlaps the end of it, so that it doesn't vanish at once." Without the wall's line, it does:
it goes in frames 18 to 23.

**What it did:** the inside of the ring is whole in frame 17, and all gone in frame 18. The report
only says `sealed areas: frames 18 to 23`.

Both areas may be under a quarter. With 48 frames and `at 47 unprotected`, the ring alone takes 12
frames. With `barrier ring 760 300 140 3` in place of the wall, it takes 2.

### For the owner to decide
These follow README.md and NOTES.md, or aren't ruled out by them, but could hurt.

1. **A retouched frame is lost without a word.** Paint a pixel of `frame_00001.ppm` black and run
   again: the frame still has a mask's form, so it's replaced.
2. **A save that fails has already removed the earlier masks.** With a limit on a file's size
   standing in for a full disk, the run exits with 2 and leaves the folder empty.
3. **A binary matte whose header has Windows line ends is read a byte out of step, with no warning.**
   `P5\r\n4 1\r\n255\r\n` and then 255, 0, 0, 0 protects the second pixel, and not the first. That's
   the format's rule, but the byte left over at the end is ignored.
4. **Eyes that are named before the face aren't saved by a part that comes after it** (the open
   question in NOTES.md). With `protect eyes: point 3 0`, `protect face: rectangle 2 0 6 1` and
   `protect eyes: point 6 0`, both eyes go with the face. The report does say `wholly inside later
   shapes`.
5. **A rushed area opens far ahead of the front,** and the warning only speaks of what's left for the
   final frame. With `size 10 1`, `frames 3`, `start point 0 0` and `barrier point 7 0`, frame 2 has
   lost pixels 8 and 9, while 4 to 7 are whole. A scene with a sealed area is rushed by default
   unless it protects about a frame's worth of pixels.
6. **Some scenes are slower than README.md suggests.** Two frames at 4K take 4.5 seconds with no
   shapes, and 8 with `grain frost`. They take 64 with `grain frost 1`, 26 with 20,000 tiny triangles
   as parts, and 24 with 1,000 barrier lines from top to bottom.

## 2027-01-07, at 1396713

Two new bugs: one in how frost looks, and a small one in naming the folder. Neither loses a file or
changes a count. The code is the same as in the review above, so its bug is still open.

### What was tried
- 3,000 random scenes against the build from before shapes had parts (2a39d67). The masks, reports
  and refusals were the same, as the ticket asks.
- Starts that cover an area in each grain, one scene at two sizes, the two eyes with 30 grains and
  seeds, a protected band across the picture, sharp bends in a barrier, and one ring in 7 places.
- Some 35 spellings of the paths with `.`, `..` and extra slashes, a scene from a pipe, a report that
  can't be written, and Ctrl-C before saving.
- A folder with other programs' hidden files, a name that isn't UTF-8, or 100,000 other files.
- Time and memory at 4K, with a 5,000-point stroke, a 20,000-corner outline, 400 nested rings, noise
  as a barrier, a plain 16-bit matte and very large grains. None took over 14 seconds, or 39 bytes
  for each pixel.

### Bug 1: frost from a large start is wiped on from top to bottom, with a straight edge

    size 960 540
    frames 48
    grain frost
    start rectangle 0 0 960 540

**The right answer:** frost appears all over the start from frame 1, as paper and smoke do in this
scene. README.md says of a start that "The front begins here", and allows one that covers the whole
picture. Nothing in the scene favors the top, and src/front.stet says that such a start goes "in the
order of its grain, and not row by row".

**What it did:** frame 1 has ferns in rows 0 to 178, cut off by a level line across the picture, and
is pure white below that. The line is at row 356 in frame 2, and at the bottom in frame 3. It sweeps
down again in frames 4 to 8, and a third time in frames 9 to 12, so it's there for a quarter of the
dissolve.

Other seeds at 1920 by 1080 do the same, and so do smaller starts. With 96 frames and
`start circle 480 270 200`, frame 1 stops at row 334, though the circle goes on to row 470.

### Bug 2: a folder whose path ends in `/.` is refused

    dissolve examples/sleeper.scene masks/.

**The right answer:** the masks are saved in `masks`, which is the folder that this names. `.`,
`masks/`, `masks/./` and `masks/..` all work.

**What it did:** it worked out the whole dissolve, saved nothing, and exited with 2 and a message
that doesn't name the folder:

    dissolve: "(an invalid path, such as one with a name that's empty, . or .., or contains a slash)": the path or the operation is invalid

If `masks` wasn't there, it's left behind, empty. `./.`, `../.` and `"$PWD/."` fail the same way.

### For the owner to decide
These follow README.md and NOTES.md, or aren't ruled out by them, but could hurt.

1. **Two eyes that share a name still go one after the other,** which is what the ticket complained
   of, though it also asks that the front decide. In examples/eyes.scene, at `50% of eyes`, the left
   eye has lost 680 of its 685 pixels and the right one 5. With `seed 2`, 3, 4, 5 or 7, one is
   wholly gone before the other begins. Frost shares them out better.
2. **A frost draft doesn't show the final pattern.** With `seed 7`, 24 frames and a start at 60 500,
   only 70% of what's gone in frame 3 at 960 by 540 is gone when the size and the start are doubled.
   For paper and smoke it's 98% or more. README.md speaks of drafts, and doesn't warn of this.
3. **A sharp bend in a barrier seals off a few stray pixels.** At 960 by 540,
   `barrier line 1 100 100 800 400 120 200` encloses nothing that she'd see, but seals off 4 pixels.
   With 24 frames, the report then warns that sealed areas are rushed, "leaving 21600px", and doesn't
   say how small they are, or where. With one frame, the scene is refused.
4. **A small sealed area that the front reaches late goes in a burst, even if it's the only one.**
   Take the scene of the first review's bug without its wall, and move the ring to 900 480. Its
   inside loses 4,456 of its 4,669 pixels in frame 23. NOTES.md does say that it waits for the front.
5. **A level line of even width is a pixel too wide.** Widths 2 and 3 both cover three rows, and 4
   covers five. That's NOTES.md's "within half its width", but it can close the one-pixel gap that
   README.md advises between barriers.
