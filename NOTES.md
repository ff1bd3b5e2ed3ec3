# Notes

## Open questions about the spec
None.

## Rules that must always hold
1. A sweep updates each cell at most once, however many of its rays reach that cell.
2. If one ray of a sweep hits a cell and others pass through it, the hit wins.
3. A ray changes only the cells on its way, and never one beyond its end. A hit marks the cell that its end is in.
4. A ray that hit nothing marks no obstacle.
5. Scrolling keeps every cell that's still in view exactly as it was, and a cell that comes into view is unknown.
6. Confidence is bounded, so an obstacle that has moved is forgotten after a fixed number of sweeps through its cell, however long it stood there and however the sensor moves, even if every pass is light.
7. The changes that a call returns are exactly the cells whose state it changed, and a call that's refused changes nothing.
8. A ray doesn't change a cell that it only touches at a corner, whichever way it points, within the limits that README.md gives.
9. The cells that a ray changes join up from its start to its end, by sides or corners.
10. Every call puts a point in the same cell, which for a point on an edge is the one with the greater x or y.
11. A ray never clears a cell that it only touches with its start or its end, whichever way it points, within the limit that README.md gives.
12. A route never takes the body onto an occupied or unknown cell that it didn't cover at the start, or nearer to an obstacle that it covers.
13. If allowed steps lead to the goal, or to an opening that isn't among those given as tried, a route is found, and none is cheaper.
14. The same states and the same question always give the same route.
15. Asking for a route, or checking one, changes nothing in the map.
16. A ray passes lightly through just those of its cells whose column and row are both within the margin of the cell that it hit, even if that's out of view. A ray that hit nothing passes through all of its cells in full.
17. A light pass takes away an eighth as much evidence as a full one, rounded up. If one ray of a sweep passes through a cell lightly and another in full, it's a full pass.
18. With a margin of 0, no pass is light. With any margin, a sweep treats a cell that's outside the margin of all of its hits as it would with a margin of 0.
19. A ray within a millionth of a radian of an axis stays in the column or the row that its start is in, and so does its hit.
20. An obstacle that a ray along an axis marked is forgotten once that same ray has gone past it often enough, wherever the sensor stands, within the limit that README.md gives. Where the ray only touches the marked cell with its start, rule 11 wins.
21. In a window that doesn't scroll, the exploring loop ends, whatever the scanner reports, and with no fixed limit on its steps.
22. The loop doesn't give up while there's an opening that the body can get to and that it hasn't set out for. It returns true only if the body can get to no opening at all, and otherwise false.
23. On an unchanged map, a route that was found passes its check from every position in it. Steps that have been taken don't count, and unknown cells that were under the body at the route's own start still count as free, even if that start has left the view.

## Other rules that a user would notice
- A hit outside the window clears the ray's way through the window, and marks no obstacle.
- `add_sweep` scrolls before it folds, and centers the window on every call. So a sensor that wobbles across a cell's edge loses the outermost row or column.
- If a side of the window is even, the sensor's cell is the one just right of or above the middle.
- If both the sensor's position and a ray are bad, `add_sweep` fails with `BadRay`.
- An angle that isn't a number within 2^53 of 0 is refused.
- A question about a route that has several things wrong is refused for its radius first, then for its empty list, then for its position, then for its start, and then for its goal.
- Once a radius has been divided by the cell size, it's compared with a cell's distance exactly, with no more rounding. A radius of -0.0 counts as 0.
- In a list that's checked, only the cell that has been reached has to be in view. A later one that's out of view, however far, is no refusal. It's a bad step, unless the start has left the view too and the step needs no unknown cells but those that were under the body there.
- In a check from a later position, an unknown cell that's under the body there, and wasn't at the start, stops a step that would still cover it.
