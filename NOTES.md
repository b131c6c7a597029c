# Notes

## Rules that must always hold
1. Each frame has lost exactly as many pixels as I scheduled, and the final frame has lost them all.
2. A pixel that's gone never comes back.
3. My protected shapes go only after everything else, in the order of their lines, or the scene is
   refused.
4. An area that my barriers seal off is gone before the final frame, which means in the frame before
   it. It goes after any area that it lies behind.
5. The front goes around my barriers, and doesn't leak through them while they hold. No hole opens
   behind one before the front gets there, unless rule 4 leaves no time to wait.
6. The gray master and the frames show the same dissolve.
7. The same scene, with the same mattes, always gives the same masks.
8. A run never removes or changes a file of mine that isn't a mask.
9. A run that's refused prints no report and changes no files.
10. A run never removes a matte that it uses, by whatever path or link I named it.
11. A matte covers every pixel that my paint overlaps, and no other, at any size.
12. A frame that's timed by a name has lost all that goes before that shape, exactly that share of
    its own pixels, and nothing of any later shape.
13. The `protect` lines that share a name are one shape, which makes the same masks as one matte of
    just their pixels would. Lines without a name are never joined.

## Other rules

### Amounts
- The picture is whole just before frame 1, so frame 1 has already lost some, unless `at 1 0%` says
  otherwise.
- Half a pixel in a percentage is rounded up. Between two amounts, a frame's total is rounded down.
- Amounts may be in any order. One that goes back, repeats a frame, is after the final frame, is
  more than the picture or leaves something in the final frame is refused.

### Shapes and the front
- A line or a ring covers the pixels within half its width, and a polygon includes its outline and
  is filled by the even-odd rule. Coordinates and lengths are at most a million in size.
- If only part of a start is under a barrier, that part starts nothing.
- The ground within about a third of a grain of a start is quicker, even behind a barrier.
- If any `start` line starts more than one pixel, frost's ferns sprout one after another within all
  the starts, in random places, and grow from their roots. A crowd of points alone may begin from
  the top.
- A protected shape tends to go from its rim inward. A pixel goes with the last shape that protects
  it, even in a sealed area, where it may last until the final frame.

### Barriers and sealed areas
- A barrier's own pixels are neither spared nor an area of their own. The front eats them slowly,
  and doesn't come out of them. One that stands in a sealed area goes with that area.
- Sealed areas go after the open picture, but overlap the end of it if together they're under a
  quarter of its size. One that has waited for the front catches up without stopping the others.
  Where they adjoin, all that's behind a second barrier goes in one order, the front's, and after
  all of those that are behind just one.
- A rushed area goes as late as it can, and the open front may stand still meanwhile. The report
  gives how many pixels short of `unprotected` the frame before the final one is. A scene that has
  no room for its sealed pixels is refused even if it has no `at`, with the report's suggestion
  unless it has only one frame.

### Wording and mistakes
- A name's colon comes right after it, and is followed by a space. Any well-formed name will do,
  even `matte` or `unprotected`.
- A bad or unknown name is a mistake in the wording. After the wording, the first matte that can't
  be read is reported ahead of the scene's other mistakes. If several `protect` lines cover none of
  the picture, the first is named, whichever shape it's in.

### Mattes
- If the scene is reached by a link, its mattes are found from the link's folder.
- A matte with no width or height isn't a picture.
- A binary matte's pixels begin after the one blank that follows its maximum, or after the line of a
  comment that's attached to the maximum. A plain matte may have comments among its pixels too.
  Whatever follows the last pixel is ignored, such as a second picture, unless it's a sign of
  Windows line ends, which are then reported ahead of any value above the maximum.

### The folder
- The masks' names are `master.ppm`, and `frame_00001.ppm` to `frame_65536.ppm` with five digits. On
  a disk that ignores case, they're those names in any case.
- A symbolic link isn't a mask, even if it leads to one. Nor is a picture of a size that no scene
  can have.
- A matte that's a hard link to a mask in the folder counts as that mask, but a copy doesn't.
- A file that takes a mask's name while the masks are being saved is kept, and the run fails there.
  One that overwrites an earlier mask between its check and its removal is lost.
- A run that's killed may leave a hidden, unfinished file, until a later run saves that frame.
