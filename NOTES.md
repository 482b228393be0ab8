# Notes

## Rules that must always hold
1. No visible pixel is cut off, even partly, in any frame of its animation.
2. An outline never crosses or touches itself, so a neck between two pieces never narrows to a point.
3. An outline's corners are whole-number points, and it never leaves the sprite's rectangle.
4. Every sprite gets an outline, and together they have no more corners than the budget.
5. No sprite gets a polygon that saves less than its extra corners cost.
6. Corners go where they save the most, counting how often each sprite appears.
7. A sprite that appears, run alone with no corner cost, gets no more area than from either of these:
   - The outlines of `outlines.by_extending`, which must never get looser.
   - Its cut box, if it has visible pixels and a budget of four or more. That's the box around those
     pixels, with as many corners as the budget allows cut off at 45 degrees, each as deep as the
     pixels allow, deepest first.
8. A sprite's triangles cover its outline exactly. Each is clockwise and has some area, none overlaps
   another, and none reaches outside.
9. Adding `--dents` never lowers the total saved after paying for corners, and never gets a budget
   refused that's met without it.
10. With `--padding N`, every pixel of the sprite's rectangle that's at most N across and at most N up or
    down from a visible pixel, in any frame, counts as visible in every other rule on this page. With 0,
    or no `--padding`, no pixel is added and no time is spent on margins.

## Other rules that a user would notice
- An outline starts at the leftmost of its topmost corners.
- Three corners cost the same as four, which is nothing extra, so blank space is trimmed for free. Only a
  triangle may be larger than the box around the visible pixels: where it frees a corner for another
  sprite, or where its sprite never appears, since such a sprite always gets its fewest corners.
- A polygon that just breaks even loses to the simpler one, even if that leaves some of the budget unused.
  Where two sprites would gain the same from a corner, the one listed later gets it.
- With `--dents`, where the visible pixels with holes filled form one piece whose edge has at most 32
  corners and never touches itself, that edge is among the sprite's choices.
- `--dents` may also find a convex outline that's smaller than any found without it. A dented outline is
  chosen only if it's smaller than every convex one found with no more corners.
- README.md's limits on the gaps that `--dents` finds go by the box around the visible pixels, and not by
  the sprite's rectangle.
- Names have to be unique and not blank. They're compared exactly, so `a` and `a ` are two sprites. The
  table shows a control character in a name as U+FFFD, and the JSON keeps it.
- A list is refused if it has an unknown field, or if its appearances add up to more than about
  9 × 10^17 pixels, which the report couldn't count exactly.
- A mask has to be inside the folder, even through a link, and its path can't have a `..` part.
- A mask file holds one frame. `P2` or `P5` is a bad header unless white space or a comment follows it.
  A drawing whose first line holds only white space is refused with "line 1 is empty", if pixels follow.
