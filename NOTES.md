# Notes

## Open questions about the spec
- **May an outline have dents?** The spec doesn't say. Outlines are convex here, so a game can draw
  each as a triangle fan. The empty area between a star's arms isn't saved.
- **What does a corner cost?** The user says, as a number of pixels. It's paid at each appearance,
  for each corner beyond the rectangle's four. A triangle earns no refund.
- **Does a plain rectangle count against the budget?** Yes, as four corners. A budget too small to
  give every sprite an outline is refused.
- **What does a sprite with no visible pixel get?** Its plain rectangle. A blank mask may be a bad
  export, and then any smaller outline would cut the real picture.

## Rules that must always hold
1. No visible pixel is cut off, even partly, in any frame of its animation.
2. An outline never crosses itself.
3. An outline's corners are whole-number points, and it never leaves the sprite's rectangle.
4. Every sprite gets an outline, and together they have no more corners than the budget.
5. No sprite gets a polygon that saves less than its extra corners cost.
6. Corners go where they save the most, counting how often each sprite appears.
