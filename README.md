# Linked motifs in knitting charts

A knitting group builds charts from motifs, which are placed many times, mirrored and nested. Each member's device makes edits on its own, and merges the others' over a simulated network that loses, repeats and delays messages while devices crash. The command plays a script of all that, prints the expanded charts, and traces any stitch to the edit that supplied it.

    stet build
    tmp/main examples/yoke.knit            # an edit, an override and a detach, all at once
    tmp/main examples/loop.knit --seed 7   # two motifs nested in each other, under other faults

Further arguments are played as extra lines, and then only those are printed:

    $ tmp/main examples/yoke.knit 'eero: chart tähti' 'eero: trace yoke 4,16'
    eero: chart tähti
        . . x O x . . | 7
        . . x x x . . | 6
        x x . x . x x | 5
        . x x O x x . | 4
        x x . x . x x | 3
        . . x x x . . | 2
        . . x . x . . | 1
        --------------+
        7 6 5 4 3 2 1
    eero: trace yoke 4,16
        yoke 4,16 is O
          front shows raita 4,8
          middle shows tähti 4,4
          supplied by aino.11: set tähti 4,4 O

A script of `-` is read from standard input. A line that a device refuses is reported and skipped, and the exit code is 1. If the script can't be read, nothing is played, and the code is 2.

## Scripts
A script begins with `devices aino eero ...`, and a line that starts with `#` is a comment. A position is `ROW,COLUMN`, and as on any knitting chart, **1,1 is at the bottom right**. A stitch is any character that's one column wide.

| Line | What it does |
|-|-|
| `aino: motif star .x. xxx .x.` | Makes a motif from its rows, top row first |
| `aino: blank yoke 9x24` | Makes a motif of 9 rows of 24 `.` |
| `aino: set star 2,2 o` | Edits a stitch of a motif or a copy |
| `aino: place star in yoke at 2,5 as left` | Places a motif by its bottom right corner. Add `mirrored` (left to right), `flipped` (top to bottom) or both |
| `aino: override left 3,6 v` | Changes a stitch in one placement only. The position is in the motif that holds the placement, here the yoke |
| `aino: clear left 3,6` | Takes that override away |
| `aino: detach left as my-star` | Replaces the placement's motif with a copy of what Aino sees there |
| `aino: remove left` | Removes a placement |
| `aino: chart yoke` | Prints the expanded chart, as Aino's device has it |
| `aino: trace yoke 3,6` | Follows a stitch through its placements to the edit that supplied it |
| `aino: status` | Lists motifs, placements (linked, detached or suspended) and edits that were set aside |
| `aino: log` | Lists the edits that the device holds |
| `faults loss 30% repeat 10% delay 3 crash 5%` | Sets the faults from here on. Any that's left out is 0, and `delay` is the most extra ticks that a message takes |
| `split aino`, `heal` | Cuts the named devices off from the rest, or joins all again. `\|` separates several groups |
| `crash aino`, `restart aino` | Turns a device off, losing its memory, or starts it from its disk |
| `tick 5`, `settle` | Runs the network for 5 ticks, or until the devices that can reach each other agree. No message moves at any other time |

## How it merges
Every edit has a Lamport timestamp, such as `aino.11`, and a chart is worked out from a device's edits in that order (src/design.stet, src/layout.stet, src/chart.stet). A detach carries its stitches with it. Devices keep announcing what they've seen, and answer each other with what's missing (src/device.stet).

Each action replays its device's history, so long scripts slow down: 11,600 edits to a 400x400 chart on eight devices take about 9 seconds.

## What's proved
- **Motif edits.** A stitch edit is stored in its motif, and disturbs no override. Every stitch of a chart or a trace is its placement's override if there is one, and otherwise what the placed motif shows there, at any depth.
- **Copies.** A detach carries exactly the stitches that its placement shows on the maker's device, and the copy starts with those on every device. Only an edit that names the copy changes its stitches, and no override that was meant for the original reaches its placement.
- **Loops.** No motif is shown inside itself, so every trace ends. A placement is only left out if it was removed, or if its motif really contains its parent.
- **Agreement.** Devices that hold the same edits work out the same charts and suspend the same placements. No message makes a device lose or change an edit.

## What's only tested
- That edits survive crashes, reach every device, and never arrive ahead of one that they depend on. An edit that named an unknown motif would stop the program, and the proofs say nothing of that case.
- Which way a mirror turns, which placement is on top, which one of a loop is suspended, and how overrides are set and cleared. What an edit does is proved one edit at a time, so it is also only tested that a replay applies each one, in order.
- Names, refusals, reading scripts and printing.

The first two are tested by random sessions under faults, in which every device is compared with a separate model after each step.
