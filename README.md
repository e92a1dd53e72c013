# Linked motifs in knitting charts

A knitting group builds charts from motifs, which are placed many times, mirrored and nested. Each member's device makes edits on its own, and merges the others' over a simulated network that loses, repeats and delays messages while devices crash. The command plays a script of all that, prints the expanded charts, and traces any stitch to the edit that supplied it.

    stet build
    tmp/main examples/yoke.knit            # an edit, an override and a detach, all at once
    tmp/main examples/loop.knit --seed 7   # two motifs nested in each other, under other faults

Further arguments are played as extra lines, and then only those are printed:

    $ tmp/main examples/yoke.knit 'eero: chart tähti' 'eero: trace yoke 4,16'
    eero: chart tähti
        . . x O x . . | 7
        . . x x x . . | 6
        x x . x . x x | 5
        . x x O x x . | 4
        x x . x . x x | 3
        . . x x x . . | 2
        . . x . x . . | 1
        --------------+
        7 6 5 4 3 2 1
    eero: trace yoke 4,16
        yoke 4,16 is O
          front shows raita 4,8
          middle shows tähti 4,4
          supplied by aino.11: set tähti 4,4 O

A script of `-` is read from standard input. A line that a device refuses is reported and skipped, and the exit code is 1. If the script can't be read, nothing is played, and the code is 2. It's 101 if the output can't be written.

## Scripts
A script begins with `devices aino eero ...`, and a line that starts with `#` is a comment. A position is `ROW,COLUMN`, and as on any knitting chart, **1,1 is at the bottom right**. A stitch is any character that's one column wide.

If two members choose one name at once, both things are kept, and each has to be called by its full name, such as `star@aino.3`.

A motif has at most 1,000,000 stitches, counted as rows times columns, in any shape. A `delay` is at most 1,000. A line that goes over either limit makes the script unreadable.

| Line | What it does |
|-|-|
| `aino: motif star .x. xxx .x.` | Makes a motif from its rows, top row first |
| `aino: blank yoke 9x24` | Makes a motif of 9 rows of 24 `.` |
| `aino: set star 2,2 o` | Edits a stitch of a motif or a copy |
| `aino: place star in yoke at 2,5 as left` | Places a motif by its bottom right corner. Add `mirrored` (left to right), `flipped` (top to bottom) or both, and `repeat` to [cover an area](#repeats) |
| `aino: override left 3,6 v` | Changes a stitch in one placement only. The position is in the motif that holds the placement, here the yoke |
| `aino: clear left 3,6` | Takes that override away |
| `aino: detach left as my-star` | Replaces the placement's motif with a copy of what Aino sees there |
| `aino: remove left` | Removes a placement |
| `aino: recolour x o` | Turns `x` into `o` throughout the design, [except in what a detach copied](#changing-a-colour). Add `in star` to change one motif |
| `aino: chart yoke` | Prints the expanded chart, as Aino's device has it |
| `aino: trace yoke 3,6` | Follows a stitch through its placements to the edit that supplied it |
| `aino: status` | Lists motifs, placements (linked, detached or suspended) and edits that were set aside, such as an override or a clear that a detach missed, or [work on a copy that lost](#what-status-sets-aside) |
| `aino: log` | Lists the edits that the device holds |
| `faults loss 30% repeat 10% delay 3 crash 5%` | Sets the faults from here on. Any that's left out is 0, and `delay` is the most extra ticks that a message takes |
| `split aino`, `heal` | Cuts the named devices off from the rest, or joins all again. `\|` separates several groups. Each `split` replaces the one before |
| `crash aino`, `restart aino` | Turns a device off, losing its memory, or starts it from its disk |
| `tick 5`, `settle` | Runs the network for 5 ticks, or until the devices that can reach each other agree. No message moves at any other time |

## Repeats
One line can place a motif many times. In examples/field.knit, three members then change the stars at once:

    aino: place star in body at 1,1 as field repeat 2x3 gap 0x1
    settle
    aino: set star 2,2 o
    aino: remove field[2,2]
    eero: detach field[1,3] as mine
    liisa: override field 2,2 v
    settle

    $ tmp/main examples/field.knit 'eero: chart body' 'eero: status'
    eero: chart body
        . x . . . . . . . x . | 6
        x o x . . . . . x o x | 5
        . x . . . . . . . x . | 4
        . x . . . x . . . x . | 3
        x x x . x o x . x v x | 2
        . x . . . x . . . x . | 1
        ----------------------+
        1 1
        1 0 9 8 7 6 5 4 3 2 1
    eero: status
        motif     star        3x3
        motif     body        6x11
        copy      mine        3x3
        linked    field       star in body at 1,1 repeat 2x3 gap 0x1
        detached  field[1,3]  mine in body at 1,9
        removed   field[2,2]  from body at 4,5

`repeat` gives how many up and how many across, each from 1 to 1,000,000. `gap` gives the rows and columns between neighbours, each from 0 to 1,000,000, and is `0x0` if left out. They go in any order with `mirrored` and `flipped`. Any other number, either word twice, or `gap` without `repeat` makes the script unreadable. `repeat 1x1` makes an ordinary placement.

Repeats may hang over an edge or lie beyond it, and a gap covers nothing. A device refuses the placement if no repeat touches the chart, or if it spans over 1,000,000 stitches, gaps included.

`field[2,3]` is the second repeat up and the third from the right, or `field@aino.3[2,3]` if the name is shared. Each is mirrored or flipped where it stands, and behaves as a placement of its own that's as old as the `place`.
- `override` and `clear` take the name without brackets, since the position picks the repeat. They're refused in a gap.
- `detach field[2,3] as mine` copies that repeat alone, and sets aside only edits to it. `detach field` is refused.
- `remove field[2,3]` leaves a gap. `remove field` removes every repeat, detached ones too.
- A loop suspends the linked repeats, and detached ones stay shown. A placement with no linked repeat left no longer nests its motif.
- `status` gives the placement one row, followed by its detached and removed repeats. A trace names the repeat.

## Changing a colour
`recolour x o` turns `x` into `o` in every motif and every override, hidden ones too. `recolour x o in star` changes only the star's own stitches, and the overrides on the placements that are directly in it. It doesn't go into the motifs that are placed there.

**A detached copy keeps the stitches that its maker saw, unless the line names it,** as `recolour x o in mine` does. Without `in`, only the stitches that have since been set or recoloured on the copy itself can change. So here Eero's copy, at the bottom left, keeps its `x`:

    $ tmp/main examples/field.knit 'aino: recolour x w' 'aino: chart body' 'aino: trace body 1,2'
    aino: recolour x w  [aino.6]
    aino: chart body
        . w . . . . . . . w . | 6
        w o w . . . . . w o w | 5
        . w . . . . . . . w . | 4
        . x . . . w . . . w . | 3
        x x x . w o w . w v w | 2
        . x . . . w . . . w . | 1
        ----------------------+
        1 1
        1 0 9 8 7 6 5 4 3 2 1
    aino: trace body 1,2
        body 1,2 is w
          field[1,1] shows star 1,2
          supplied by aino.6: recolour x w

Any two different stitches will do, including a blank's `.`. The same stitch twice, or any other form of the line, makes the script unreadable. A device refuses an unknown or shared name, and accepts a recolour that finds nothing to change.

A recolour is one edit, and acts at its place in the order of edits. It changes what is `x` at that point, even through an earlier edit that its maker didn't hold, and what a later edit makes `x` stays `x`. A recoloured override is still an override, and `clear` takes it away.

## What status sets aside
If two members detach one placement at once, the earlier detach takes it, and the other's copy leaves that spot, but stays as a motif. `status` lists the detach that lost, and with it each `set` of its copy, `recolour` in it and `place` in it, by any member, so that they can be redone. Those edits still take effect in the copy. One that's made on a device that already lists the detach isn't listed.

**Look over the chart after a merge,** since `status` doesn't list every stitch that goes:
- A recolour without `in` spares stitches that are still as they were copied, and a detach that misses a recolour sets nothing aside.
- An edit isn't listed just because a merge hid it, removed its placement or replaced its stitch. Nor is a recolour that found its colour gone.
- An override on a placement that's nested in a motif counts as an edit to that motif, so detaching an outer placement doesn't set it aside.

## How it merges
Every edit has a Lamport timestamp, such as `aino.11`. Edits are ordered by its time and then by the device's name, and a chart is worked out from a device's edits in that order (src/design.stet, src/layout.stet, src/chart.stet). A detach carries its stitches with it, and a summary of the edits that its maker held. Devices keep announcing what they've seen, and answer each other with what's missing (src/device.stet).

Each action replays its device's history, so long scripts slow down: 11,600 edits to a 400x400 chart on eight devices take about 6 seconds, and nesting motifs 1,000 deep takes 7. Detaching a blank of the largest size takes under a second and about 100 MB, and each further copy needs its own memory. Settling 10,000 edits at once on eight devices with `delay 1000` takes about 15 seconds and 600 MB.

Only the repeats that someone has overridden, detached or removed are stored, so the number of repeats doesn't slow edits or `settle`. A 1000x1000 chart of a one-stitch repeat prints in under a second.

A `set` or a recolour takes no longer on a large motif than on a small one: 3,000 recolours of a 1000x1000 blank, written-out motif or copy take under a second. But each replay of a recolour visits every motif, `set` stitch and override that it reaches, so 1,000 recolours that each change 2,000 motifs take about 20 seconds.

Heavy loss and crashes make `settle` run for millions of ticks, but a restart only reads the edits that were saved since the last one. Under `loss 99% crash 100%`, two devices settle 3,000 edits in about a second, and eight settle 10,000 in about 15.

## What's proved
"Earlier" and "latest" mean [the order of edits](#how-it-merges), which may differ from the order of a script's lines.

- **Motif edits.** Each of a motif's own stitches comes from the latest edit that made, set or recoloured it. A placement stays linked, and where it was put, until someone detaches or removes it. Where placements overlap, the chart has the latest one that's shown. A placement shows its motif, at any depth, except where it's overridden. There it shows the latest override, with any later recolours, until that's cleared.
- **Mirroring.** A placement begins at the corner that it was given, and has each cell of its motif exactly once. `mirrored` reverses the columns, `flipped` reverses the rows, and otherwise they keep their order.
- **Repeats.** The first repeat is at the given corner, and the others are a gap apart, are turned the same way and never overlap. Each is charted by the rule for a placement of its own, and the other items here hold for each repeat. Overriding, detaching or removing one leaves the others' links and overrides alone, however edits merge. No loop suspends a detached repeat.
- **Copies.** A detach copies exactly the stitches that the placement has on its maker's device, including any that are covered or over the edge. The copy has that placement's size. It keeps each stitch until someone sets or recolours it by an edit that names the copy, though a new override or placement can cover it. No override that was meant for the original reaches a detached placement.
- **Recolours.** `recolour x o` changes every stitch and override that is `x` at its place in the order of edits, except a copy's stitches that are still as they were copied. With `in star`, it changes just those among the star's own stitches and the overrides directly in it, even if the star is a copy. It changes no other stitch, and never changes which stitches are overridden.
- **Edits set aside.** Of two detaches at once, the earlier takes the placement. A device sets aside just these:
  - each override or clear that was made on the placement as it was before a detach took it, and that the detach's maker didn't hold
  - a detach that lost the placement, and each override, clear or detach that was made while the placement showed the loser's copy
  - each `set`, `recolour … in` or `place` in a copy whose detach is set aside, unless its maker's device had already set that detach aside
- **Loops.** No motif is shown inside itself. A placement that isn't removed is suspended exactly when it would close a loop of earlier ones that are shown. Removed and suspended placements aren't shown, and all the others are.
- **Traces.** A trace ends, and gives the stitch that the chart has, with the edit that supplied it. Its steps go through the placements on top, from the outside in, and end at the motif or the override that holds the stitch.
- **Requests.** An edit does what its member asked, to the one motif or placement that has the name they gave. A running device accepts every valid request, whatever has happened to the network, and any other leaves its edits as they were. `grants` in src/requests.stet says which are valid.
- **Agreement.** Devices that hold the same edits work out the same charts and suspend the same placements. If `settle` finishes, all the devices that are on, and that no split keeps apart, have saved the same edits. It's only refused while the loss is 100%.
- **Crashes and the network.** Whatever is lost, repeated, delayed, split or cut short by a crash, a running device holds just the edits on its disk, and no edit ever leaves a disk. No two edits get one id. A device never holds an edit without all that its maker held, so working out a chart always finishes, and never stops at an unknown motif or placement.

The proofs start from a parsed request, and stop at the stitches, traces and set-aside edits that are handed to the printing code. They don't cover running out of memory or time. The network and the disks are the simulated ones, which never alter a message or damage what was saved. A crash can cut short the saving of edits that arrived, but never of one that a member is making.

## What's only tested
- That edits do reach every device: `settle` finishes, `heal` ends a split, and a device that crashes by chance comes back.
- That the number of repeats doesn't slow edits or `settle`, and that the size of a motif or a copy doesn't slow a later line, unless that prints or copies its stitches.
- That a long history settles quickly under heavy loss and crashes, and doesn't slow the ticks of devices that agree.
- That messages share the memory of the edits that they carry.
- That `status` prints a row for each edit that's set aside, oldest first, and for each repeat that's detached or removed, and whether it calls a placement linked, detached or suspended.
- All that's printed, including a trace's "copied by" line and the reason for a refusal. Printing checks at run time that the device holds each edit that a trace names, and stops if it doesn't.
- Reading scripts, including which sizes, delays, repeats, gaps and recolours are refused and which repeat a name's brackets mean, and carrying out their lines, and that the simulated faults and splits really happen.

Random sessions under faults compare every device with a separate model (src/model.tests): its stitches, its printed status and some printed charts and traces whenever its edits change, and whether each request is accepted. The model places each repeat by itself. Names are never shared in those sessions, so others (src/names.tests) check that each name that's printed, such as `star@aino.3`, means one thing.
