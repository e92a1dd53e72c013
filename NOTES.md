# Notes

## Open questions
- **May a detached copy be edited on purpose?** SPEC.md calls it independent, and also says that it keeps its stitches whatever arrives later. Here a copy is a motif with its own name, and only an edit that names the copy changes it.
- **What if one member overrides a stitch while another detaches that placement?** The copy's maker never saw the override, so it's set aside. It stays in the log, and `status` lists it.
- **What if two members detach one placement at once?** Each gets a copy of what they saw. The placement shows the earlier one, and the other stays as a motif that isn't placed anywhere.
- **Must a motif be smaller than the one that it's placed in?** If so, none could ever end up inside itself, which SPEC.md expects to be a danger. So any size may be placed, and what hangs over the edge isn't shown.

## Rules that must always hold
1. When I edit a motif, the change shows in every linked placement, except on stitches that are overridden there.
2. My detached copy keeps exactly the stitches that I saw, whatever arrives later, until someone edits the copy itself.
3. No motif is ever shown inside itself, and a placement is only suspended if it would cause that.
4. Devices that hold the same edits show the same charts and suspend the same placements, in whatever order the edits came.
5. No edit that a device has shown is lost, whatever crashes, and it reaches every device that can be reached.
6. A trace names the edit that really supplied the stitch on the chart.
