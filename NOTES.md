# Notes

## Open questions
- How should an area share its time with one that lies behind it? It's asked to fade across the
  sealed frames, and to be gone before the other begins, and it can't do both in full. For now it
  leaves the one behind its share by size, but no more than the last quarter unless the schedule
  needs more. So the inside of a double ring may go in a frame or two, and so may a thin strip in
  front of a large area, which the ticket doesn't list among those that may go quickly.

## Rules that must always hold
1. Each frame has lost exactly as many pixels as I scheduled, and the final frame has lost them all.
2. A pixel that's gone never comes back.
3. My protected shapes go only after everything else, in the order of their lines, or the scene is
   refused.
4. An area that my barriers seal off is gone before the final frame, which means in the frame before
   it. It goes after any area that it lies behind.
5. The front goes around my barriers, and doesn't leak through them while they hold. No hole opens
   behind one before the front gets there, unless rule 4 leaves no time to wait.
6. The gray master and the frames show the same dissolve.
7. The same scene, with the same mattes, always gives the same masks.
8. A run never removes or changes a file of mine that isn't a mask.
9. A run that's refused prints no report and changes no files.
10. A run never removes a matte that it uses, by whatever path or link I named it.
11. A matte covers every pixel that my paint overlaps, and no other, at any size.
12. A frame that's timed by a name has lost all that goes before that shape, exactly that share of
    its own pixels, and nothing of any later shape.
13. The `protect` lines that share a name are one shape, which makes the same masks as one matte of
    just their pixels would. Lines without a name are never joined.

## Other rules
- The picture is whole just before frame 1, so frame 1 has already lost some, unless `at 1 0%` says
  otherwise.
- Half a pixel in a percentage is rounded up. Between two amounts, a frame's total is rounded down.
- Amounts may be in any order. One that goes back, repeats a frame, is after the final frame, is
  more than the picture or leaves something in the final frame is refused.
- A barrier's own pixels aren't spared. The front eats them slowly, and doesn't come out of them.
- Barriers that touch are one barrier, and a barrier's own pixels aren't an area that it seals off.
- A sealed area goes after the open picture if the schedule has time for that. If not, it's rushed:
  it goes as late as it can, and some of the open picture is left for the final frame. It may then
  open behind a part of its barrier that's still whole, while the open front stands still.
- The report says when sealed areas are rushed, which is when fewer pixels than `unprotected` are
  gone in the frame before the final one. It gives the difference, and suggests `unprotected` for
  that frame.
- A scene that seals off more than goes before the final frame is refused, even if it has no `at`.
  It gets the same suggestion, unless it has only one frame.
- Protection wins inside a sealed area, so a protected shape there may last until the final frame.
- A pixel that protected shapes share goes with the later one.
- Sealed areas that together are under a quarter of the open picture's size overlap the end of it,
  so that they don't vanish at once. Each still waits for the front to eat through its barrier, and
  then catches up, without stopping the others.
- A barrier that stands in a sealed area goes with that area.
- Where sealed areas adjoin, all that's behind a second barrier goes in one order, the front's, and
  after all of those that are behind just one.
- A protected shape slows the front, so that it tends to go from its rim inward. It doesn't seal
  anything off: the front passes under it unseen, and comes out on the other side.
- The ground within about a third of a grain of a start is quicker, and that reaches behind a
  barrier.
- Inside a start, frost's ferns sprout one after another, in random places, and grow from their
  roots. That's left out if every `start` line starts just one pixel, so a crowd of points in frost
  may still begin from the top.
- A shape that's wholly off the picture is refused, and so is a start that's wholly under a barrier.
  If only part of a start is under one, that part starts nothing.
- A line or a ring covers the pixels within half its width, and a polygon includes its outline and
  is filled by the even-odd rule.
- Coordinates and lengths are at most a million in size.
- A name's colon comes right after it, and is followed by a space. Any well-formed name will do,
  even `matte` or `unprotected`.
- Mistakes in the wording come first. A bad or unknown name is one, and so is a line that returns to
  an earlier shape. Then comes the first matte that can't be read, then the scene's other mistakes,
  and then trouble with the folder.
- Each part of a shape has to cover some of the picture. If several `protect` lines don't, the first
  is named, whichever shape it's in.
- If the scene is reached by a link, its mattes are found from the link's folder.
- Whatever follows a matte's last pixel is ignored, such as a second picture, unless it's a sign of
  Windows line ends. A plain matte may have comments among its pixels too. One with no width or
  height isn't a picture.
- A matte that's refused for Windows line ends is told so even if, read out of step, it also has a
  value above its maximum.
- A binary matte's pixels begin after the one blank that follows its maximum. If a comment is
  attached to the maximum, they begin after that comment's line.
- A matte that's a hard link to a mask in the folder counts as that mask, and is refused. A copy
  isn't.
- The masks' names are `master.ppm`, and `frame_00001.ppm` to `frame_65536.ppm` with five digits. On
  a disk that ignores case, they're those names in any case.
- A link isn't a mask, even if it leads to one. Nor is a picture of a size that no scene can have.
- A file that takes a mask's name while the masks are being saved is kept, and the run fails there.
  One that overwrites an earlier mask between its check and its removal is lost.
- A run that's killed may leave a hidden, unfinished file, until a later run saves that frame.
