# Notes

## Open questions
- **Does "before the final frame" mean in the frame before it?** It's taken that way, since that
  satisfies both readings. So a sealed area goes ahead of the last of the open picture, and a scene
  whose schedule leaves it too little room is refused.
- **What about a protected shape inside a sealed area?** Protection wins, so it may last until the
  final frame.
- **What about protected shapes that overlap?** A shared pixel goes with the later shape, so that no
  shape is damaged before its turn.

## Rules that must always hold
1. Each frame has lost exactly as many pixels as I scheduled, and the final frame has lost them all.
2. A pixel that's gone never comes back.
3. My protected shapes go only after everything else, in the order that I gave.
4. An area that my barriers seal off is gone before the final frame.
5. The front goes around my barriers, and doesn't leak through them while they hold. No hole opens
   behind one before the front gets there, unless rule 4 leaves no time to wait.
6. The gray master and the frames show the same dissolve.
7. The same scene always gives the same masks.

## Other rules
- The picture is whole just before frame 1, so frame 1 has already lost some, unless `at 1 0%` says
  otherwise.
- Half a pixel in a percentage is rounded up. Between two amounts, a frame's total is rounded down.
- Amounts may be in any order. One that goes back, repeats a frame, is after the final frame, is
  more than the picture or leaves something in the final frame is refused.
- A barrier's own pixels aren't spared. The front eats them slowly, and doesn't come out of them.
- A sealed area goes after the open picture if the schedule has time for that. If not, it goes as
  late as it can, and a little of the open picture is left for the final frame.
- A sealed area that's under a quarter of the open picture's size overlaps the end of it, so that it
  doesn't vanish at once. It still waits for the front to eat through its barrier.
- An area behind two separate barriers goes after the area between them.
- A sealed area is eaten from its barrier inward.
- A protected shape slows the front, so that it tends to go from its rim inward. It doesn't seal
  anything off.
- The ground within about a third of a grain of a start is quicker, even behind a barrier.
- A shape that's wholly off the picture is refused, and so is a start that's wholly under a barrier.
  If only part of a start is under one, that part starts nothing.
- A line or a ring covers the pixels within half its width, and a polygon includes its outline and
  is filled by the even-odd rule.
- Coordinates and lengths are at most a million in size.
- A scene that's refused changes no files.
