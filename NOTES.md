# Notes

## Open questions about the spec
- **Is the grid flat?** The spec doesn't give its dimensions. It has two here, so a scanner that works in three has to project its rays first.
- **Is a cell with mixed evidence unknown?** Here it isn't. Unknown means that no ray has reached the cell since it came into view, so noise along a wall never looks like unexplored space. Evidence that cancels out exactly counts as occupied, which is the safer guess.
- **Is the window's rim an edge of unexplored space?** Here a free cell on the rim is, since nothing is known about what lies outside.
- **Does a ray that hit nothing clear the cell that it ends in?** Here it does, like any other cell that it crosses a part of.

## Rules that must always hold
1. A sweep updates each cell at most once, however many of its rays reach that cell.
2. If one ray of a sweep hits a cell and others pass through it, the hit wins.
3. A ray changes only the cells on its way, and never one beyond its end.
4. A ray that hit nothing marks no obstacle.
5. Scrolling keeps every cell that's still in view exactly as it was, and a cell that comes into view is unknown.
6. Confidence is bounded, so an obstacle that has moved is forgotten after a fixed number of sweeps through its cell, however long it stood there.
7. The changes that a call returns are exactly the cells whose state it changed, and a call that's refused changes nothing.
