# Notes

## Open questions about the spec
None.

## Rules that must always hold
1. A sweep updates each cell at most once, however many of its rays reach that cell. A hit wins over any pass, and a full pass wins over a light one.
2. A ray changes only the cells on its way, and never one beyond its end. Those cells join up from its start to its end, by sides or corners.
3. A hit marks the cell that its end is in, and a ray that hit nothing marks no obstacle.
4. A ray never clears a cell that it only touches, at a corner or with its start or its end, whichever way it points, within the limits that README.md gives.
5. Every call puts a point in the same cell, which for a point on an edge is the one with the greater x or y.
6. A ray within a millionth of a radian of an axis stays in the column or the row that its start is in, and so does its hit.
7. A ray passes lightly through just those of its cells whose column and row are both within the margin of the cell that it hit, even if that's out of view. Every other pass is a full one, as are all those of a ray that hit nothing. A light pass takes away an eighth as much evidence as a full one, rounded up.
8. Confidence is bounded, so an obstacle that has moved is forgotten after a fixed number of sweeps through its cell, however long it stood there and however the sensor moves, even if every pass is light. A ray along an axis goes through the cell that it marked, wherever the sensor stands, within the limit that README.md gives. If it only touches that cell with its start, rule 4 wins.
9. Scrolling keeps every cell that's still in view exactly as it was, and a cell that comes into view is unknown.
10. The changes that a call returns are exactly the cells whose state it changed. A call that's refused changes nothing, and nor does asking for a route or checking one.
11. A route never takes the body onto an occupied or unknown cell that it didn't cover at the start, or nearer to an obstacle that it covers.
12. If allowed steps lead to the goal, or to an opening that isn't among those given as tried, a route is found, and none is cheaper. The same states and the same question always give the same route.
13. On an unchanged map, a route that was found passes its check from every position in it. Steps that have been taken don't count, and unknown cells that were under the body at the route's own start still count as free, even if that start has left the view.
14. In a window that doesn't scroll, the exploring loop ends, whatever the scanner reports, and with no fixed limit on its steps. It doesn't give up while there's an opening that the body can get to and that it hasn't set out for. It returns true only if the body can get to no opening at all, and otherwise false.

## Other rules that a user would notice
- A hit outside the window clears the ray's way through the window, and marks no obstacle.
- `add_sweep` centers the window on every call, so a sensor that wobbles across a cell's edge loses the outermost row or column.
- If a side of the window is even, the sensor's cell is the one just right of or above the middle.
- If both the sensor's position and a ray are bad, `add_sweep` fails with `BadRay`.
- An angle that isn't a number within 2^53 of 0 is refused.
- A question about a route that has several things wrong is refused for its radius first, then for its empty list, then for its position, then for its start, and then for its goal.
- Once a radius has been divided by the cell size, it's compared with a cell's distance exactly, with no more rounding. A radius of -0.0 counts as 0.
- In a list that's checked, a cell that's still to come and is out of view, however far, is no refusal. It's a bad step, unless the start has left the view too and the step needs no unknown cells but those that were under the body there.
- In a check from a later position, an unknown cell that's under the body there, and wasn't at the start, stops a step that would still cover it.
