# Dissolves for Dream Scenes

This program makes transition masks for a film editor. They eat a picture away like frost, smoke or
burning paper, on an exact schedule, and spare the shapes that you choose until last. You describe
the dissolve in a short text file, called a scene, and the program saves a mask for each frame.

## A first dissolve

This is the whole of examples/first.scene:

    # The picture burns away from one corner, and her face lingers.
    size 320 180
    frames 6
    grain paper
    start point 0 179
    protect face: ellipse 200 90 35 45
    at 4 unprotected

The picture is 320 by 180 pixels, and goes in six frames. A front spreads from the bottom left
corner, and eats the picture as it goes. By frame 4, only the face is left.

From the project's top folder, build the program, and give it the scene and a folder for the masks:

    stet build -o tmp/dissolve
    tmp/dissolve examples/first.scene tmp/masks

It prints how many pixels each frame removes, how many are then gone in all, and when the face goes:

    frame    removed       gone
        1      13165      13165
        2      13166      26331
        3      13166      39497
        4      13166      52663
        5       2468      55131
        6       2469      57600
    protected shape face on line 6: frames 5 to 6

It saves two kinds of picture in tmp/masks:

- The frames are `frame_00001.ppm` onward. The picture stays where a frame is white, and is gone
  where it's black.
- The master is `master.ppm`, in 16-bit gray, for a gradient wipe. Darker pixels go sooner: frame F
  of N has lost exactly the pixels whose gray is below 65536 × F / N.

Each run replaces any earlier masks in its folder, so keep a frame that you've retouched elsewhere.
For a fuller scene, with frost and barriers, try examples/sleeper.scene.

## Scenes

A scene has one instruction on each line, and `#` starts a comment. It needs a `size`, `frames` and
a `start`. The last four instructions may be repeated.

| Instruction | Meaning |
|-|-|
| `size WIDTH HEIGHT` | The picture's size in pixels, up to 65535 each. |
| `frames N` | How many masks to make, up to 65536. The final one is all black. |
| `grain KIND [SIZE]` | `frost`, `smoke` or `paper` (the default). SIZE scales its features, in pixels, and is an eighth of the longer side if you leave it out. |
| `seed N` | Picks another pattern of the same grain. |
| `start SHAPE` | The front begins here. A large one begins all over. |
| `barrier SHAPE` | The front has to go around this. What it seals off goes late, but before the final frame. |
| `protect [NAME:] SHAPE` | This goes after everything else. The first one that you give is the first to go. Lines that share a name are one shape. |
| `at FRAME AMOUNT` | How much is gone in all in this frame: `12.5%`, `5000px`, `unprotected` for everything but the protected shapes, or `50% of NAME` (below). The pace is even in between. |

Shapes are in whole pixels, from 0 0 at the top left, and may reach past the picture's edge:

    point X Y                     ellipse X Y RADIUS_ACROSS RADIUS_DOWN
    circle X Y RADIUS             rectangle LEFT TOP WIDTH HEIGHT
    ring X Y RADIUS WIDTH         line WIDTH X Y X Y ...
    polygon X Y X Y X Y ...       matte FILE

### Sealed areas

A sealed area is one that the front can't get to without crossing a barrier. The open picture is all
that's neither sealed off nor protected.

A sealed area is gone in the frame before the final one. If the schedule doesn't clear everything
unprotected by then, the area is rushed: it goes early, and some of the open picture hangs until the
final frame. The report says so, and suggests the cure, such as `at 23 unprotected` for 24 frames.
If that frame already has an `at`, replace it.

Each sealed area fades across the frames in which sealed areas go, from its barrier inward, whatever
its size. **An area may still go quickly if it's rushed, waits for the front, or lies behind
another.** It lies behind another if it's behind two separate barriers, and it then goes after the
area between them. That one makes way: it leaves up to the last quarter of those frames, or more if
what's behind it needs more. So a thin strip in front of a large area goes quickly too.

### Mattes

`matte FILE` is a shape that you've painted. FILE is the rest of the line, up to any comment, and a
relative one is found from the scene's folder. It's a PGM or PPM picture, plain or binary (P2, P3,
P5 or P6), with a maximum from 1 to 65535. A frame from an earlier run will do.

A pixel is painted if its gray, or the mean of its red, green and blue, is more than half the
maximum. A matte with nothing painted is a mistake in the scene.

A matte of any size is stretched to fill the picture. It covers each pixel that your paint then
overlaps, however little, but not one that it only touches. So one 4K matte serves your drafts too,
and a thin wall still seals in them.

### Names and timing

A protected shape may have a name, which the report shows. A name is a letter from a to z, then any
such letters, digits and hyphens. `at FRAME PERCENT of NAME` is all that goes before that shape,
plus that percentage of its own pixels, which are those that no later shape shares. The line may
come before the shape's. A shape with no pixels of its own can't be timed.

examples/painted.scene has a matte and named timing:

    protect face: matte her face.pgm
    protect eye: ellipse 565 245 26 10

    at 26 unprotected                     # only her face is left
    at 30 0% of face                      # and it holds for a moment
    at 40 100% of face                    # only her eye is left
    at 44 0% of eye                       # and it holds until here

Its report ends:

    protected shape face on line 9: frames 31 to 40
    protected shape eye on line 10: frames 45 to 48

### Shapes in parts

`protect` lines that share a name are the parts of one shape, which covers every pixel that any part
covers. There may be any number of them, typed or painted, and a pixel that they share counts once.
Lines without a name are never joined. examples/eyes.scene times two eyes as a pair:

    protect face: matte her face.pgm
    protect eyes: ellipse 560 280 22 10
    protect eyes: ellipse 640 280 22 10

    at 26 unprotected
    at 36 100% of face                    # only her two eyes are left
    at 40 0% of eyes                      # and they hold until here
    at 44 50% of eyes                     # half of the pair is gone

Its report ends:

    protected shape face on line 8: frames 27 to 36
    protected shape eyes on lines 9, 10: frames 41 to 48

The parts go together, just as one matte of their pixels would. The front decides which pixels go
first, whichever part they're in, so the eye that it reaches first may be well ahead of the other.
The shape may be timed so long as any part has pixels of its own. Each part is checked as any shape
is, so one that's off the picture is a mistake on its own line.

Keep a shape's lines together. Other instructions may come between them, but another shape's
`protect` line may not, since no order could then be right. The first line that returns to an
earlier shape is refused as a mistake in the wording.

## The fine print

### Barriers, lines and drafts

Barriers that touch are one barrier. So a block on the back of a wall is eaten through the wall,
ahead of the area around it. To prevent that, leave a gap between them. One pixel is enough.

A level line of even width covers one row more than its width, which can close such a gap.

A sharp bend in a barrier can seal off a few stray pixels, which count as a sealed area.

A frost draft doesn't show the pattern at the final size, though paper and smoke nearly do.

### The folder

Earlier masks in the folder are removed, and other files are left alone. A file with a mask's name
counts as one just if it has the form that this program saves under that name, at any size: the same
form of header, exactly that many pixels, and every pixel pure black or white in a frame, or gray in
the master. **Your own pictures in just that form can't be told from masks,** and are removed too.
If anything else has a mask's name, the run names the first such file and changes nothing. It's also
refused if one of the masks is a matte that the scene uses, by whatever path or link.

The master is saved last, so a folder that has one is complete.

### Exit codes

The exit code is 1 for a mistake in the scene, which comes before any trouble with the folder. It's
2 for a mistake in the command line, or for a file that's in the way or can't be read or saved,
which includes a matte that's missing or damaged. A badly worded scene comes before that too.

### Mattes with Windows line ends

A binary matte with Windows line ends would be read out of step. So one is refused as damaged if its
header ends with a carriage return, the next byte is a line feed, and bytes are left after its last
pixel when that line feed counts as a pixel's. That's all there is to go by. If no bytes are left,
as when such a file has also lost its last byte, it's read out of step. An intact file that begins
that way is refused if anything follows its pixels. Plain mattes may have any line ends.

### Time and memory

On four cores, 96 frames of 1920 by 1080 take about 3 seconds, and 48 of 3840 by 2160 about 13.
Replacing as many earlier masks adds about a second, since each is read first. A run needs some 20
to 40 bytes of memory for each pixel, or 50 with millions of sealed areas.

Reading and stretching a 4K matte takes under a second, and it keeps a byte for each of its pixels.
That goes for each part of a shape too: 48 such mattes add about 10 seconds and 400 MB at 4K.
A very large start slows the front, whether it's painted or drawn. At 4K, one that covers half the
picture adds about 3 seconds, and one that covers it all, or is speckled all over it, 8 to 14.

## What's proved, and what's tested

A rule that's proved holds for every input, and one that's only tested has been tried on some. To
check both, run `stet prove --thorough`, and then `stet test --thorough --scripts`.

The proofs of the masks cover every run that finishes and whose scene is accepted, from the scene
and mattes as they were read to the masks in memory. Reading your files, and that the saved pictures
show those masks, are only tested.

The main proofs are in src/rules.stet, src/masks.stet and `Plan.new`, and src/meaning.stet defines
their terms. Those about your files are in src/main.stet and on `save` in src/output.stet. Each
module's tests are beside it, those of whole plans and commands are in src/tests/, and the scripts
in test/ run the built program.

### The schedule and the masks

These are proved:

- Each frame's mask has lost exactly the schedule's number of pixels, and the final one has lost
  them all. The schedule meets every `at`, with a percentage rounded to the nearest pixel.
- A pixel that's gone never returns.
- The master, cut at a frame's gray, is that frame's mask.
- Making the plan uses no clock, system randomness or other outside input.

These are only tested:

- The pace is even between amounts.
- The same scene gives the same files, on one core or several.
- The saved files have the right counts, match the master, and keep the order of the protected
  shapes and a sealed area. A script checks them at 1920 by 1080.

### Protected shapes

These are proved:

- Once a protected shape has lost a pixel, all that's left is in that shape or on a later line. A
  frame that's `at` the amount `unprotected` shows the protected shapes whole, and nothing else.
- A frame that's timed by a shape has lost all that goes before that shape, exactly that share of
  its own pixels, and nothing of any later shape.
- A protected shape is every pixel that any of its parts covers, each counted once. Splitting the
  same pixels into other parts doesn't change the masks, if the scene still uses the same mattes.

These are only tested:

- A name stands for the right shape, the right lines are joined into one shape, and the right line
  is named if another shape comes between them.
- A newly painted matte gives the same masks as the parts that it replaces. A script checks that
  where each scene reads its own files, with 9,001 parts at 1920 by 1080.

### The front

These are proved:

- The open picture goes outward from the starts, a neighbor at a time, and never by crossing a
  barrier. A hole may also open beside a protected shape, since the front passes under one unseen.
- Within the open picture, and within each protected shape, pixels go in the order that the front
  reached them.

These are only tested:

- The front gets to each pixel when a slow model says that it should. It's round, slows with the
  resistance, doesn't hurry along the far side of a wall, and breaks barriers in turn.
- The grain, its size and the seed shape the masks. The ground is quicker near a start, and barriers
  and protected shapes slow the front.
- A large start goes all over from the first, and frost does so in strokes.
- The front only comes out from under a protected shape once it has got there.

That the front reaches every pixel, in a finite time, is checked on every run. How the grains look
was judged by eye.

### Sealed areas

These are proved:

- A pixel counts as sealed off just if it's unprotected, and the front can't get to it without
  crossing a barrier. Every such pixel is gone in the frame before the final one.
- A sealed area only opens beside a pixel that's gone or protected, so long as some of the open
  picture is still to go before the final frame. After that, a rushed area may open behind a barrier
  that's still whole.
- Within each sealed area, pixels go in the order that the front reached them. An area doesn't begin
  until any that it lies behind is gone.

These are only tested:

- The areas are rightly told apart, and so is which lies behind which.
- Each area goes at its own pace, among the others and the open picture. Small ones overlap the end
  of the open picture, from whichever side they're entered. A script also checks over a thousand
  areas at 1920 by 1080.

That the sealed areas aren't all left waiting for each other is checked on every run.

### Shapes and mattes

These are proved:

- A typed shape takes just the pixels of the picture that its formula covers.
- A matte takes just the pixels that its paint overlaps, at any size, and the rules above hold for
  it as for any shape.

These are only tested:

- The shapes' formulas agree with plain geometry, and a thin line or ring has no gaps.
- A matte's file is found, its painted pixels are rightly read, and Windows line ends are refused. A
  script also checks a 4K matte at four sizes.

### Refusals and the report

It's proved that a scene that has been read is only refused for a shape or a part that covers none
of the picture, a start that's under a barrier, amounts that can't be met, timing a shape with no
pixels of its own, or more sealed pixels than go before the final frame.

These are only tested:

- The scene is read as it's written, and each mistake is refused with the right message.
- The printed report is right. It warns of a rushed sealed area, and its suggestion cures that.

### Your files

These are proved:

- Saving doesn't begin until the scene is accepted, and nothing else changes a file.
- A file is only removed if it had a mask's name and form when it was checked, or is one of this
  program's hidden, unfinished files. No file is overwritten.
- A mask is only removed once the system has said that it isn't any of the mattes that were read.
- If the check of the folder finds such a matte, or a file in the way, nothing is removed or saved.
  A run that fails after that check, as on a full disk, may have removed the earlier masks.

These are only tested:

- The masks' names and headers are spelled right, and earlier masks are always recognized. Anything
  else with such a name is refused, the first in alphabetical order.
- A mask that's used as a matte is recognized through symbolic and hard links.
- A folder is treated the same with any number of `/` and `/.` after its names.
- A folder that has a master has just that dissolve's frames, after crashes, disk failures and two
  runs at once.
