# Notes

## Open questions
- **Does "before the final frame" mean in the frame before it?** It's taken that way, since that
  satisfies both readings. So a sealed area goes ahead of the last of the open picture, and a scene
  whose schedule leaves it too little room is refused.
- **What about a protected shape inside a sealed area?** Protection wins, so it may last until the
  final frame.
- **What about protected shapes that overlap?** A shared pixel goes with the later shape, so that no
  shape is damaged before its turn.

## Rules that must always hold
1. Each frame has lost exactly as many pixels as I scheduled, and the final frame has lost them all.
2. A pixel that's gone never comes back.
3. My protected shapes go only after everything else, in the order that I gave.
4. An area that my barriers seal off is gone before the final frame.
5. The front goes around my barriers, and doesn't leak through them while they hold.
6. The gray master and the frames show the same dissolve.
7. The same scene always gives the same masks.
