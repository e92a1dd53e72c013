# Linked motifs in knitting charts

This program shows how a knitting group can design a sweater together, when each member edits the chart on their own device and the network between them is unreliable. You write a script of what the members do. The program plays it on simulated devices, which may crash or lose messages, and merges their edits. It then prints the charts, and can trace any stitch to the edit that supplied it.

A design is made of four kinds of thing:
- A **motif** is a named grid of stitches. It may be as small as a star, or as large as a sweater's body.
- A **placement** shows one motif at a position inside another, perhaps mirrored. It's *linked* to its motif, so when someone edits the star, the change appears wherever the star is placed.
- An **override** changes one stitch in one placement. The motif and its other placements stay as they are, and edits to the motif no longer reach that stitch.
- A **detached copy** is what a member gets by cutting a placement's link. It's a new motif that takes the original's place there, and keeps exactly the stitches that the member saw, whatever happens to the original.

## Running it
Build the program with `stet build`, which writes it to tmp/main.

In this script, Aino places a star three times in a cuff, and `settle` runs the network until every device has her edits. Then three members change the stars at once. A position is `ROW,COLUMN`, and as on any knitting chart, **1,1 is at the bottom right**.

    $ cat examples/cuff.knit
    devices aino eero liisa
    aino: motif star .x. xxx .x.
    aino: blank cuff 3x11
    aino: place star in cuff at 1,1 as right
    aino: place star in cuff at 1,5 as middle
    aino: place star in cuff at 1,9 as left
    settle

    # No device hears of another's edit until the next settle.
    aino: set star 2,2 o
    eero: override middle 2,6 v
    liisa: detach left as my-star
    settle

    aino: chart cuff

The program prints each line with what came of it. An edit gets an id, such as `aino.6`, and `settle` gives the network's totals so far.

    $ tmp/main examples/cuff.knit
    aino: motif star .x. xxx .x.  [aino.1]
    aino: blank cuff 3x11  [aino.2]
    aino: place star in cuff at 1,1 as right  [aino.3]
    aino: place star in cuff at 1,5 as middle  [aino.4]
    aino: place star in cuff at 1,9 as left  [aino.5]
    settle  [tick 3, sent 23, lost 0, repeated 0, crashes 0]
    aino: set star 2,2 o  [aino.6]
    eero: override middle 2,6 v  [eero.6]
    liisa: detach left as my-star  [liisa.6]
    settle  [tick 5, sent 47, lost 0, repeated 0, crashes 0]
    aino: chart cuff
        . x . . . x . . . x . | 3
        x x x . x v x . x o x | 2
        . x . . . x . . . x . | 1
        ----------------------+
        1 1
        1 0 9 8 7 6 5 4 3 2 1

Aino's `o` reached the star on the right. The middle star has Eero's override, and Liisa's copy on the left kept the `x` that she saw.

Further arguments are played as extra lines after the script, and then only those are printed:

    $ tmp/main examples/cuff.knit 'eero: trace cuff 2,2'
    eero: trace cuff 2,2
        cuff 2,2 is o
          right shows star 2,2
          supplied by aino.6: set star 2,2 o

A script can also ask for faults. They're the same in every run, unless you choose others with a seed, as in `tmp/main examples/loop.knit --seed 7`. That script nests two motifs in each other, and examples/yoke.knit is a larger design.

If you give `-` as the script, it's read from standard input. A line that a device refuses is reported and skipped, and the exit code is 1. If the script can't be read, nothing is played, and the code is 2. It's 101 if the output can't be written.

## Scripts
A script begins by naming its devices, as in `devices aino eero`. A line that starts with `#` is a comment. A stitch is any character that's one column wide.

| Line | What it does |
|-|-|
| `aino: motif star .x. xxx .x.` | Makes a motif from its rows, top row first |
| `aino: blank yoke 9x24` | Makes a motif of 9 rows of 24 `.` |
| `aino: set star 2,2 o` | Edits a stitch of a motif or a copy |
| `aino: place star in yoke at 2,5 as left` | Places a motif by its bottom right corner. Add `mirrored` (left to right), `flipped` (top to bottom) or both, and `repeat` to [cover an area](#repeats) |
| `aino: override left 3,6 v` | Changes a stitch in one placement only. The position is in the motif that holds the placement, here the yoke |
| `aino: clear left 3,6` | Takes that override away |
| `aino: detach left as my-star` | Replaces the placement's motif with a copy of what Aino sees there |
| `aino: remove left` | Removes a placement |
| `aino: recolour x o` | Turns `x` into `o` throughout the design, [except in what a detach copied](#changing-a-colour). Add `in star` to change one motif |
| `aino: chart yoke` | Prints the expanded chart, as Aino's device has it |
| `aino: trace yoke 3,6` | Follows a stitch through its placements to the edit that supplied it |
| `aino: status` | Lists motifs, placements (linked, detached or suspended) and [edits that were set aside](#what-status-sets-aside) |
| `aino: log` | Lists the edits that the device holds |
| `faults loss 30% repeat 10% delay 3 crash 5%` | Sets the faults from here on. Any that's left out is 0, and `delay` is the most extra ticks that a message takes |
| `split aino`, `heal` | Cuts the named devices off from the rest, or joins all again. `\|` separates several groups. Each `split` replaces the one before |
| `crash aino`, `restart aino` | Turns a device off, losing its memory, or starts it from its disk |
| `tick 5`, `settle` | Runs the network for 5 ticks, or until the devices that can reach each other agree. No message moves at any other time |

Mirroring and flipping move stitches and don't turn them, so `/` stays `/`.

A motif has at most 1,000,000 stitches, counted as rows times columns, in any shape. A `delay` is at most 1,000. A line that goes over either limit makes the script unreadable.

## How edits merge
Devices keep telling each other which edits they hold, and answer with those that the other lacks. Each device works out its charts by applying its edits in one agreed order.

The number in an id such as `aino.6` is one more than the highest that its maker's device held. Edits are ordered by that number, and then by the device's name. **On this page, "earlier" and "later" mean that order,** which may differ from the order of a script's lines.

A merge can make a loop, as when one member places a leaf in a vine while another places the vine in the leaf. Every device then *suspends* the loop's latest placement, which means that it shows nothing.

If two members choose one name at once, both things are kept, and each has to be called by its full name, such as `star@aino.3`.

## What status sets aside
A detach can keep someone's work off the chart. `status` lists such edits as *set aside*, oldest first, so that they can be redone.

If one member detaches a placement while another overrides or clears a stitch in it, the detach *misses* that edit. The edit never reaches the copy, and it's listed.

If two members detach one placement at once, the earlier detach takes it. The other's copy is a *losing copy*, which leaves that spot but stays as a motif. `status` lists the detach that lost, and each override, clear or detach that was made while the placement showed its copy. It also lists each `set` of that copy, `recolour` in it and `place` in it, by any member, unless their device already listed the detach. Those three kinds of edit still take effect in the copy.

**Look over the chart after a merge,** since `status` doesn't list every stitch that goes:
- A recolour without `in` spares stitches that are still as they were copied, and a detach that misses a recolour sets nothing aside.
- An edit isn't listed just because a merge hid it, removed its placement or replaced its stitch. Nor is a recolour that found its colour gone.
- An override on a placement that's nested in a motif counts as an edit to that motif, so detaching an outer placement doesn't set it aside.

## Repeats
One placement can show its motif many times, and each of those is a *repeat*. For example, examples/field.knit covers a body with six stars by the line `aino: place star in body at 1,1 as field repeat 2x3 gap 0x1`. Its members then edit the star, remove one repeat, detach another and override a third, all at once:

    $ tmp/main examples/field.knit 'eero: chart body' 'eero: status'
    eero: chart body
        . x . . . . . . . x . | 6
        x o x . . . . . x o x | 5
        . x . . . . . . . x . | 4
        . x . . . x . . . x . | 3
        x x x . x o x . x v x | 2
        . x . . . x . . . x . | 1
        ----------------------+
        1 1
        1 0 9 8 7 6 5 4 3 2 1
    eero: status
        motif     star        3x3
        motif     body        6x11
        copy      mine        3x3
        linked    field       star in body at 1,1 repeat 2x3 gap 0x1
        detached  field[1,3]  mine in body at 1,9
        removed   field[2,2]  from body at 4,5

`repeat` gives how many up and how many across, each from 1 to 1,000,000. `gap` gives the rows and columns between neighbours, each from 0 to 1,000,000, and is `0x0` if left out. They go in any order with `mirrored` and `flipped`. Any other number, either word twice, or `gap` without `repeat` makes the script unreadable. `repeat 1x1` makes an ordinary placement.

Repeats may hang over an edge or lie beyond it, and a gap covers nothing. A device refuses the placement if no repeat touches the chart, or if it spans over 1,000,000 stitches, gaps included.

`field[2,3]` is the second repeat up and the third from the right, or `field@aino.3[2,3]` if the name is shared. Each is mirrored or flipped where it stands, and behaves as a placement of its own that's as old as the `place`.
- `override` and `clear` take the name without brackets, since the position picks the repeat. They're refused in a gap.
- `detach field[2,3] as mine` copies that repeat alone, and sets aside only edits to it. `detach field` is refused.
- `remove field[2,3]` leaves a gap. `remove field` removes every repeat, detached ones too.
- A loop suspends the linked repeats, and detached ones stay shown. A placement with no linked repeat left no longer nests its motif.
- `status` gives the placement one row, followed by its detached and removed repeats. A trace names the repeat.

## Changing a colour
`recolour x o` turns `x` into `o` in every motif and every override, hidden ones too. `recolour x o in star` changes only the star's own stitches, and the overrides on the placements that are directly in it. It doesn't go into the motifs that are placed there.

**A detached copy keeps the stitches that its maker saw, unless the line names it,** as `recolour x o in mine` does. Without `in`, only the stitches that have since been set or recoloured on the copy itself can change. So here Eero's copy, at the bottom left, keeps its `x`:

    $ tmp/main examples/field.knit 'aino: recolour x w' 'aino: chart body' 'aino: trace body 1,2'
    aino: recolour x w  [aino.6]
    aino: chart body
        . w . . . . . . . w . | 6
        w o w . . . . . w o w | 5
        . w . . . . . . . w . | 4
        . x . . . w . . . w . | 3
        x x x . w o w . w v w | 2
        . x . . . w . . . w . | 1
        ----------------------+
        1 1
        1 0 9 8 7 6 5 4 3 2 1
    aino: trace body 1,2
        body 1,2 is w
          field[1,1] shows star 1,2
          supplied by aino.6: recolour x w

Any two different stitches will do, including a blank's `.`. The same stitch twice, or any other form of the line, makes the script unreadable. A device refuses an unknown or shared name, and accepts a recolour that finds nothing to change.

A recolour is one edit, and acts at its place in the order of edits. It changes what is `x` at that point, even through an earlier edit that its maker didn't hold, and what a later edit makes `x` stays `x`. A recoloured override is still an override, and `clear` takes it away.

## Speed
Each line replays its device's edits, so long scripts slow down, and more so if they recolour many motifs, `set` stitches or overrides. The number of repeats doesn't slow edits or `settle`, and a `set` or a recolour takes no longer on a large motif than on a small one.

| Job | Rough cost |
|-|-|
| Printing a 1000x1000 chart of a one-stitch repeat | under 1 s |
| 3,000 recolours of a 1000x1000 blank, written-out motif or copy | under 1 s |
| Detaching a blank of the largest size | under 1 s and 100 MB, with more memory for each further copy |
| 11,600 edits to a 400x400 chart on eight devices | 6 s |
| Nesting motifs 1,000 deep | 7 s |
| 1,000 recolours that each change 2,000 motifs | 20 s |
| Settling 3,000 edits on two devices under `loss 99% crash 100%` | 1 s |
| Settling 10,000 edits on eight devices under those faults | 15 s |
| Settling 10,000 edits at once on eight devices with `delay 1000` | 15 s and 600 MB |

## What's proved
The compiler proves the statements below for every possible input, when you run `stet prove --thorough`.

- **Motif edits.** Each of a motif's own stitches comes from the latest edit that made, set or recoloured it. A placement stays linked, and where it was put, until someone detaches or removes it. Where placements overlap, the chart has the latest one that's shown. A placement shows its motif, however deeply it's nested, except where it's overridden. There it shows the latest override, with any later recolours, until that's cleared.
- **Mirroring.** A placement begins at the corner that it was given, and has each stitch of its motif exactly once. `mirrored` reverses the columns, `flipped` reverses the rows, and otherwise they keep their order.
- **Repeats.** The first repeat is at the given corner, and the others are a gap apart, are turned the same way and never overlap. Each is charted by the rule for a placement of its own, and the other items here hold for each repeat. Overriding, detaching or removing one leaves the others' links and overrides alone, however edits merge. No loop suspends a detached repeat.
- **Copies.** A detach copies exactly the stitches that the placement has on its maker's device, including any that are covered or over the edge. The copy has that placement's size. It keeps each stitch until someone sets or recolours it by an edit that names the copy, though a new override or placement can cover it. No override that was meant for the original reaches a detached placement.
- **Recolours.** `recolour x o` changes every stitch and override that is `x` at its place in the order of edits, except a copy's stitches that are still as they were copied. With `in star`, it changes just those among the star's own stitches and the overrides directly in it, even if the star is a copy. It changes no other stitch, and never changes which stitches are overridden.
- **Edits set aside.** Of two detaches at once, the earlier takes the placement. A device sets aside just these:
  - each override or clear that was made on the placement as it was before a detach took it, and that the detach's maker didn't hold
  - a detach that lost the placement, and each override, clear or detach that was made while the placement showed the losing copy
  - each `set`, `recolour … in` or `place` in a copy whose detach is set aside, unless its maker's device had already set that detach aside
- **Loops.** No motif is shown inside itself. A placement that isn't removed is suspended exactly when it would close a loop of earlier ones that are shown. Removed and suspended placements aren't shown, and all the others are.
- **Traces.** A trace ends, and gives the stitch that the chart has, with the edit that supplied it. Its steps go through the placements on top, from the outside in, and end at the motif or the override that holds the stitch.
- **Making an edit.** An edit does what its member asked, to the one motif or placement that has the name they gave. A running device accepts every valid edit, whatever has happened to the network, and any other leaves its edits as they were. An edit is valid if all of these hold on that device:
  - Each name that it refers to means just one thing, and any name that it gives isn't taken. Brackets name a repeat that a repeated placement still has.
  - A `set` is inside its motif, where no placement covers it.
  - An `override` is inside the motif that holds its placement, where that placement is on top. A `clear` is where its placement has an override.
  - A `place` touches the chart, spans at most 1,000,000 stitches and makes no loop.
  - A `detach` names an ordinary placement, or one repeat of a repeated one, that isn't suspended.
- **Agreement.** Devices that hold the same edits work out the same charts and suspend the same placements. If `settle` finishes, all the devices that are on, and that no split keeps apart, have saved the same edits. It's only refused while the loss is 100%.
- **Crashes and the network.** Whatever is lost, repeated, delayed, split or cut short by a crash, a running device holds just the edits on its disk, and no edit ever leaves a disk. No two edits get one id. A device never holds an edit without all that its maker held, so working out a chart always finishes, and never stops at an unknown motif or placement.

The proofs start once a line has been read, and stop at the stitches, traces and set-aside edits that are about to be printed. They don't cover running out of memory or time. The network and the disks are the simulated ones, which never alter a message or damage what was saved. A crash can cut short the saving of edits that arrived, but never of one that a member is making.

## What's only tested
The statements below are only tried on examples and on random input, when you run `stet test --thorough --scripts`.

- Edits do reach every device: `settle` finishes, `heal` ends a split, and a device that crashes by chance comes back.
- The number of repeats doesn't slow edits or `settle`. The size of a motif or a copy doesn't slow a later line, unless that prints or copies its stitches.
- A long history settles quickly under heavy loss and crashes, and doesn't slow the ticks of devices that agree.
- An edit is kept in memory only once, however many messages carry it.
- `status` prints a row for each edit that's set aside, oldest first, and for each repeat that's detached or removed. It rightly calls each placement linked, detached or suspended.
- All that's printed is right, including a trace's "copied by" line and the reason for a refusal. Each time that it prints a trace, the program checks that the device holds the edits that it names, and stops if it doesn't.
- Scripts are read rightly, including which sizes, delays, repeats, gaps and recolours are refused, and which repeat a name's brackets mean. Their lines are carried out, and the simulated faults and splits really happen.

The tests also play random sessions under faults, and compare every device with a slow, separate model of the rules. They check whether each edit is accepted, and whenever a device's edits change, they compare its stitches, its printed status and some printed charts and traces. Names are never shared in those sessions, so other sessions check that each name that's printed, such as `star@aino.3`, means one thing.
