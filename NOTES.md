# Notes

## Open questions
None.

## Rules that must always hold
1. When I edit a motif, the change shows in every linked placement and every linked repeat, except on stitches that are overridden there.
2. My detached copy, of a placement or of one repeat, keeps exactly the stitches that I saw, whatever arrives later, until someone edits the copy itself.
3. No motif is ever shown inside itself, and a placement is only suspended if it would cause that.
4. Devices that hold the same edits show the same charts and suspend the same placements and repeats, in whatever order the edits came.
5. No edit that a device has shown is lost, whatever crashes, and it reaches every device that can be reached.
6. A trace names the edit that really supplied the stitch on the chart.
7. If I overrode or cleared a stitch on a placement or a repeat, and a detach of that same one missed it, `status` says so on every device that holds both. It never lists one that the detach's maker had, unless that detach lost the placement to another. A detach of an outer placement doesn't set mine aside.
8. A repeated placement charts just as its repeats would if each were placed by itself.
9. However edits merge, overriding, detaching or removing one repeat leaves the other repeats' links and overrides alone.
10. A recolour changes no stitch of any other colour, and never changes which stitches are overridden.
11. If I changed a copy before my device knew that its detach had lost, `status` lists that change on every device that holds it and knows. It never lists one for that reason if I made it afterwards.
12. The count of stitches that were written out or copied doesn't slow a later `set` or recolour.

## Other rules
- Edits are ordered by Lamport time and then by device name. "Earlier" and "later" mean that order, and not the order of a script's lines.
- Of two edits to one stitch, or two overrides or clears of it, the later wins. An override beats a motif edit, whichever is later, and an outer placement's override beats an inner one's.
- A motif of any allowed size may be placed in another, and what hangs over the edge isn't shown.
- A placement hides all that's under it, and the later one is on top. A device refuses to set or override a stitch that's hidden there. One that's hidden by a merge is kept.
- A device refuses a placement that it can see would make a loop. If a merge makes one, the loop's latest placement is suspended, and it's shown again once the loop is broken.
- A suspended placement shows nothing, and can't be overridden or detached. It can be removed, and its overrides can be cleared.
- A copy is flat: nested motifs, mirroring and overrides become its own stitches, including any that were hidden or over the edge. It can be placed, overridden and detached like any motif.
- A copy may be changed on purpose, by any member's edit that names it. They may set or recolour its stitches, or place a motif in it, whose later edits then show there.
- A recolour without `in` skips just those stitches of a copy that are still as they were copied. It does change one that has since been set or recoloured on the copy itself, and the overrides on a placement that shows a copy or is in one.
- A recolour that a detach missed doesn't reach the copy, and `status` doesn't list it as set aside.
- A recolour also changes the overrides of a suspended placement.
- An override that a detach missed never reaches the copy. It stays in the log.
- Of two detaches at once, the earlier takes the placement. The other's copy stays as a motif that isn't placed anywhere.
- When a detach takes a placement, `status` lists as set aside every override and clear that was made on the placement as it was before that detach, and that the detach's maker didn't hold. It may be earlier or later than the detach, may have been replaced, and may make no difference to the copy. Each further detach follows the same rule, and takes nothing off the list.
- A detach that lost the placement is listed too, with every override, clear and detach that was made while the placement showed its copy. The list is oldest first, and a removal doesn't change it.
- With such a detach, `status` lists each `set` of its copy, `recolour` in it and `place` in it, by any member, even one that has been replaced, unless the maker's device already listed the detach. Those edits still take effect in the copy. It doesn't add a recolour without `in`, a placement of the copy elsewhere, or an edit to a placement inside the copy.
- `status` lists a new placement of a copy as linked.
- Removing a placement is final, and beats an override or a detach made at the same time. That detach's copy is still made. Motifs can't be removed or resized, and placements can't be moved.
- A repeated placement's span is the rows times the columns of the rectangle around all its repeats, including those beyond the edge. A span of exactly 1,000,000 stitches is accepted.
- `repeat 1x1` is printed as any ordinary placement is, without `repeat` or its gap. Any other gap but `0x0` is printed, even in a direction that has one repeat.
- A repeat that's wholly beyond the edge can be detached or removed, and nests its motif until it is.
- A placement whose repeats have all been detached or removed one by one keeps its name and its `linked` row, until it's removed itself.
- Brackets that don't name a repeat that's still there, or that are given to `override` or `clear`, are refused as an unknown placement is. They never make the script unreadable.
- If two members choose one name at once, both things are kept, and each has to be called by its full name, such as `star@aino.3`. A removed placement gives up its name, and logs and traces use its full name if any other placement has had the same one.
- A device that crashes by chance is back within four ticks, or as soon as its member uses it. It may have saved only the first of the edits that it was receiving.
- Each `split` replaces the one before, so `split aino` and then `split eero` puts Aino back in touch with the rest.
- `settle` is refused if devices differ while the loss is 100%.
- Positions, and the number after `tick`, have to fit in 32 bits.
