# Notes

## Rules that must always hold
1. When I edit a motif, the change shows in every linked placement and every linked repeat, except on stitches that are overridden there.
2. My detached copy, of a placement or of one repeat, keeps exactly the stitches that I saw, whatever arrives later, until someone edits the copy itself.
3. No motif is ever shown inside itself, and a placement is only suspended if it would cause that.
4. Devices that hold the same edits show the same charts and suspend the same placements and repeats, in whatever order the edits came.
5. No edit that a device has shown is lost, whatever crashes, and it reaches every device that can be reached.
6. A trace names the edit that really supplied the stitch on the chart.
7. If a detach costs me an edit, `status` lists it as set aside on every device that holds the edits involved. It makes no difference whether mine is earlier or later than the detach, has been replaced or would have changed nothing. No further detach or removal takes it off the list. Just these are listed:
   - an override or a clear that a detach of that same placement or repeat missed, which means that it was made on the placement as it was before the detach took it, and the detach's maker didn't hold it
   - a detach that lost, and each override, clear and detach that was made while the placement showed the losing copy
   - a `set`, `recolour … in` or `place` in a losing copy, unless its maker's device already listed that copy's detach
8. A repeated placement charts just as its repeats would if each were placed by itself.
9. However edits merge, overriding, detaching or removing one repeat leaves the other repeats' links and overrides alone.
10. A recolour changes no stitch of any other colour, and never changes which stitches are overridden.
11. The count of stitches that were written out or copied doesn't slow a later `set` or recolour.

## Other rules

### Stitches and placements
- Of two edits to one stitch, or two overrides or clears of it, the later wins. An override beats a motif edit, whichever is later, and an outer placement's override beats an inner one's.
- A motif of any allowed size may be placed in another, and what hangs over the edge isn't shown.
- A placement hides all that's under it. A device refuses to set or override a stitch that's hidden there. One that's hidden by a merge is kept.
- Removing a placement is final, and beats an override or a detach made at the same time. That detach's copy is still made. Motifs can't be removed or resized, and placements can't be moved.

### Loops
- A device refuses a placement that it can see would make a loop. One that a merge suspended is shown again once the loop is broken.
- A suspended placement can't be overridden or detached. It can be removed, and its overrides can be cleared and recoloured.

### Copies
- A copy is flat: nested motifs, mirroring and overrides become its own stitches. It can be placed, overridden and detached like any motif, and `status` lists a new placement of it as linked.
- Any member may edit a copy. If they place a motif in it, that motif's later edits show there.
- A recolour without `in` changes the overrides on a placement that shows a copy or is in one.
- An edit that's set aside stays in the log.

### Repeats
- A repeated placement's span is the rows times the columns of the rectangle around all its repeats, including those beyond the edge.
- `repeat 1x1` is printed as any ordinary placement is, without `repeat` or its gap. Any other gap but `0x0` is printed, even in a direction that has one repeat.
- A repeat that's wholly beyond the edge can be detached or removed, and nests its motif until it is.
- A placement whose repeats have all been detached or removed one by one keeps its name and its `linked` row, until it's removed itself.
- Brackets that don't name a repeat that's still there, or that are given to `override` or `clear`, are refused as an unknown placement is. They never make the script unreadable.

### Names, faults and numbers
- A removed placement gives up its name, and logs and traces use its full name if any other placement has had the same one.
- A device that crashes by chance is back within four ticks, or as soon as its member uses it. It may have saved only the first of the edits that it was receiving.
- `settle` is refused if devices differ while the loss is 100%.
- Positions, and the number after `tick`, have to fit in 32 bits.
