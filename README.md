# Dissolves for Dream Scenes

Makes transition masks that eat a picture away like frost, smoke or burning paper, on an exact
schedule, and sparing the shapes that you choose until last.

    stet build -o tmp/dissolve
    tmp/dissolve examples/sleeper.scene tmp/masks

That prints how many pixels go in each frame and when each spared area goes, and saves:

- `frame_00001.ppm` onward. The picture stays where a frame is white, and is gone where it's black.
- `master.ppm`, in 16-bit gray, for a gradient wipe. Darker pixels go sooner: frame F of N has lost
  exactly the pixels whose gray is below 65536 × F / N.

Earlier masks in the folder are removed, and other files are left alone. A file with a mask's name
counts as one just if it has the form that this program saves under that name, at any size: the same
form of header, exactly that many pixels, and every pixel pure black or white in a frame, or gray in
the master. **Your own pictures in just that form can't be told from masks,** and are removed too.
If anything else has a mask's name, the run names the first such file and changes nothing. It's also
refused if one of the masks is a matte that the scene uses, by whatever path or link.

The master is saved last, so a folder that has one is complete. The exit code is 1 for a mistake in
the scene, which comes before any trouble with the folder. It's 2 for a mistake in the command line,
or for a file that's in the way or can't be read or saved, which includes a matte that's missing or
damaged. A badly worded scene comes before that too.

## Scenes

A scene has one instruction on each line, and `#` starts a comment. It needs a `size`, `frames` and
a `start`. The last four instructions may be repeated.

| Instruction | Meaning |
|-|-|
| `size WIDTH HEIGHT` | The picture's size in pixels, up to 65535 each. |
| `frames N` | How many masks to make, up to 65536. The final one is all black. |
| `grain KIND [SIZE]` | `frost`, `smoke` or `paper` (the default). SIZE scales its features, in pixels, and is an eighth of the longer side if you leave it out. |
| `seed N` | Picks another pattern of the same grain. |
| `start SHAPE` | The front begins here. A large one begins all over. |
| `barrier SHAPE` | The front has to go around this. What it seals off goes late, but before the final frame. |
| `protect [NAME:] SHAPE` | This goes after everything else. The first one that you give is the first to go. Lines that share a name are one shape. |
| `at FRAME AMOUNT` | How much is gone in all in this frame: `12.5%`, `5000px`, `unprotected` for everything but the protected shapes, or `50% of NAME` (below). The pace is even in between. |

Shapes are in whole pixels, from 0 0 at the top left, and may reach past the picture's edge:

    point X Y                     ellipse X Y RADIUS_ACROSS RADIUS_DOWN
    circle X Y RADIUS             rectangle LEFT TOP WIDTH HEIGHT
    ring X Y RADIUS WIDTH         line WIDTH X Y X Y ...
    polygon X Y X Y X Y ...       matte FILE

A sealed area is gone in the frame before the final one. If the schedule doesn't clear everything
unprotected by then, the area is rushed: it goes early, and some of the open picture hangs until the
final frame. The report says so, and suggests the cure, such as `at 23 unprotected` for 24 frames.
If that frame already has an `at`, replace it.

Each sealed area fades across the frames in which sealed areas go, from its barrier inward, whatever
its size. **An area may still go quickly if it's rushed, waits for the front, or lies behind
another.** It lies behind another if it's behind two separate barriers, and it then goes after the
area between them. That one makes way: it leaves up to the last quarter of those frames, or more if
what's behind it needs more. So a thin strip in front of a large area goes quickly too.

Barriers that touch are one barrier. So a block on the back of a wall is eaten through the wall,
ahead of the area around it. To prevent that, leave a gap between them. One pixel is enough.

### Mattes

`matte FILE` is a shape that you've painted. FILE is the rest of the line, up to any comment, and a
relative one is found from the scene's folder. It's a PGM or PPM picture, plain or binary (P2, P3,
P5 or P6), with a maximum from 1 to 65535. A frame from an earlier run will do.

A pixel is painted if its gray, or the mean of its red, green and blue, is more than half the
maximum. A matte with nothing painted is a mistake in the scene.

A binary matte with Windows line ends would be read out of step. So one is refused as damaged if its
header ends with a carriage return, the next byte is a line feed, and bytes are left after its last
pixel when that line feed counts as a pixel's. That's all there is to go by. If no bytes are left,
as when such a file has also lost its last byte, it's read out of step. An intact file that begins
that way is refused if anything follows its pixels. Plain mattes may have any line ends.

A matte of any size is stretched to fill the picture. It covers each pixel that your paint then
overlaps, however little, but not one that it only touches. So one 4K matte serves your drafts too,
and a thin wall still seals in them.

### Names and timing

A protected shape may have a name, which the report shows. A name is a letter from a to z, then any
such letters, digits and hyphens. `at FRAME PERCENT of NAME` is all that goes before that shape,
plus that percentage of its own pixels, which are those that no later shape shares. The line may
come before the shape's. A shape with no pixels of its own can't be timed.

examples/painted.scene has a matte and named timing:

    protect face: matte her face.pgm
    protect eye: ellipse 565 245 26 10

    at 26 unprotected                     # only her face is left
    at 30 0% of face                      # and it holds for a moment
    at 40 100% of face                    # only her eye is left
    at 44 0% of eye                       # and it holds until here

Its report ends:

    protected shape face on line 9: frames 31 to 40
    protected shape eye on line 10: frames 45 to 48

### Shapes in parts

`protect` lines that share a name are the parts of one shape, which covers every pixel that any part
covers. There may be any number of them, typed or painted, and a pixel that they share counts once.
Lines without a name are never joined. examples/eyes.scene times two eyes as a pair:

    protect face: matte her face.pgm
    protect eyes: ellipse 560 280 22 10
    protect eyes: ellipse 640 280 22 10

    at 26 unprotected
    at 36 100% of face                    # only her two eyes are left
    at 40 0% of eyes                      # and they hold until here
    at 44 50% of eyes                     # half of the pair is gone

Its report ends:

    protected shape face on line 8: frames 27 to 36
    protected shape eyes on lines 9, 10: frames 41 to 48

The parts go together, just as one matte of their pixels would. The front decides which pixels go
first, whichever part they're in, so the eye that it reaches first may be well ahead of the other.
The shape may be timed so long as any part has pixels of its own. Each part is checked as any shape
is, so one that's off the picture is a mistake on its own line.

Keep a shape's lines together. Other instructions may come between them, but another shape's
`protect` line may not, since no order could then be right. The first line that returns to an
earlier shape is refused as a mistake in the wording.

## Time and memory

On four cores, 96 frames of 1920 by 1080 take about 3 seconds, and 48 of 3840 by 2160 about 13.
Replacing as many earlier masks adds about a second, since each is read first. A run needs some 20
to 40 bytes of memory for each pixel, or 50 with millions of sealed areas.

Reading and stretching a 4K matte takes under a second, and it keeps a byte for each of its pixels.
That goes for each part of a shape too: 48 such mattes add about 10 seconds and 400 MB at 4K.
A very large start slows the front, whether it's painted or drawn. At 4K, one that covers half the
picture adds about 3 seconds, and one that covers it all, or is speckled all over it, 8 to 14.

## What's proved, and what's tested

The proofs of the masks cover every run that finishes, from the scene and mattes as they were read
to the masks in memory. Reading your files, and that the saved pictures show those masks, are only
tested. The main proofs are in src/rules.stet, src/masks.stet and `Plan.new`, and src/meaning.stet
defines their terms. Those about your files are in src/main.stet and on `save` in src/output.stet.

Below, the open picture is all that's neither sealed off nor protected.

Proved, for any scene that's accepted:

- Each frame's mask has lost exactly the schedule's number of pixels, and the final one has lost
  them all. The schedule meets every `at`, with a percentage rounded to the nearest pixel.
- A pixel that's gone never returns.
- Once a protected shape has lost a pixel, all that's left is in that shape or on a later line. A
  frame that's `at` the amount `unprotected` shows the protected shapes whole, and nothing else.
- A frame that's timed by a shape has lost all that goes before that shape, exactly that share of
  its own pixels, and nothing of any later shape.
- A protected shape is every pixel that any of its parts covers, each counted once. Splitting the
  same pixels into other parts doesn't change the masks, if the scene still uses the same mattes.
  That a newly painted matte gives the same masks as the parts that it replaces is only tested.
- A pixel counts as sealed off just if it's unprotected, and the front can't get to it without
  crossing a barrier. Every such pixel is gone in the frame before the final one.
- The open picture goes outward from the starts, a neighbor at a time, and never by crossing a
  barrier. A hole may also open beside a protected shape, since the front passes under one unseen.
- A sealed area only opens beside a pixel that's gone or protected, so long as some of the open
  picture is still to go before the final frame. After that, a rushed area may open behind a barrier
  that's still whole.
- The master, cut at a frame's gray, is that frame's mask.

Also proved:

- A typed shape takes just the pixels of the picture that its formula covers.
- A matte takes just the pixels that its paint overlaps, at any size, and the rules above hold for
  it as for any shape.
- Within the open picture, within each sealed area, and within each protected shape, pixels go in
  the order that the front reached them. A sealed area doesn't begin until any that it lies behind
  is gone. Telling the areas apart, and which lies behind which, is only tested.
- A scene that has been read is only refused for a shape or a part that covers none of the picture,
  a start that's under a barrier, amounts that can't be met, timing a shape with no pixels of its
  own, or more sealed pixels than go before the final frame.
- Saving doesn't begin until the scene is accepted, and nothing else changes a file.
- A file is only removed if it had a mask's name and form when it was checked, or is one of this
  program's hidden, unfinished files. No file is overwritten.
- A mask is only removed once the system has said that it isn't any of the mattes that were read.
- If the check of the folder finds such a matte, or a file in the way, nothing is removed or saved.
  A run that fails after that check, as on a full disk, may have removed the earlier masks.
- Making the plan uses no clock, system randomness or other outside input.

Only tested:

- That the shapes' formulas are right (against plain geometry), and that a thin line or ring has no
  gaps.
- When the front gets to each pixel (against a slow model): that it's round, slows with the
  resistance, doesn't hurry along the far side of a wall, and breaks barriers in turn.
- That the grain, its size and the seed shape the masks, that the ground is quicker near a start,
  and that barriers and protected shapes slow the front.
- That a large start goes all over from the first, and that frost does so in strokes.
- How fast each sealed area goes, among the others and the open picture, including that small ones
  overlap the end of the open picture, from whichever side they're entered. A script also checks
  over a thousand areas at 1920 by 1080.
- That the front only comes out from under a protected shape once it has got there.
- Reading the scene, the even pace between amounts, that mistakes are refused and with what message,
  and the printed report, including its warning of a rushed sealed area and that the suggestion
  cures it.
- Which shape a name stands for, finding a matte's file, reading which of its pixels are painted,
  and refusing Windows line ends. A script also checks a 4K matte at four sizes, and that a mask
  that's used as a matte is recognized through symbolic and hard links.
- Which lines are joined into one shape, and which line is named if another shape comes between
  them. That parts give the same masks as a matte is also tested where each scene reads its own
  files, up to 9,001 parts at 1920 by 1080.
- Which names are masks' names, how a header is spelled, that earlier masks are always recognized,
  and that anything else with such a name is refused, the first in alphabetical order.
- That a folder is treated the same with any number of `/` and `/.` after its names.
- That the same scene gives the same files, on one core or several.
- The saved files, which a script checks against the rules above at 1920 by 1080, and saving through
  crashes, disk failures and two runs at once.

That the front reaches every pixel, in a finite time, and that the sealed areas aren't all left
waiting for each other, is checked on every run. How the grains look was judged by eye.
