# Reviews
Nothing here is still open. Both bugs are fixed, and the owner has settled all seven questions: `status` now lists the `set` in the last one, and the others stay as they were, with a warning in README.md.

## 2027-01-08, at ddc8886
One bug, of speed. I saw no wrong chart, trace or status, no lost edit and no panic.

### Bug, since fixed: a large written-out motif or copy slows every later edit, to minutes
Input: a 1000x1000 motif, which is the largest allowed, and then 3,000 recolours.

    awk 'BEGIN {
      for (i = 0; i < 1000; i++) row = row "."
      printf "devices aino\naino: motif body"
      for (i = 0; i < 1000; i++) printf " %s", row
      print ""
      for (i = 0; i < 1500; i++) print "aino: recolour . w\naino: recolour w ."
    }' | tmp/main -

Right answer: it ends in about a second. README.md says "A recolour takes no longer on a large motif than on a small one", and the same recolours of a 1000x1000 `blank` do take 0.14 s.

What it did: it took **about 140 s**, in both of two runs.

| The motif | Lines after it | Time |
|-|-|-|
| 3x3, written out | 3,000 recolours | 0.08 s |
| 400x400, written out | 3,000 recolours | 8 s |
| 1000x1000, written out | none | 0.04 s |
| 1000x1000, written out | 3,000 recolours | 140 s |
| 1000x1000 blank | `motif dot x`, and 1,000 of `set dot 1,1 o` | 0.01 s |
| 1000x1000, written out | the same, which never touch it | 57 s |
| a copy of a 400x400 blank | 3,000 recolours | 7 s |
| a copy of a 1000x1000 blank | none | 0.14 s |
| a copy of a 1000x1000 blank | 3,000 recolours | 56 to 62 s |

Nobody has to write out a large motif to meet this, since one `detach` of a sweater's body is enough. The copies above were made by:

    aino: blank body 1000x1000
    aino: blank sweater 1000x1000
    aino: place body in sweater at 1,1 as front
    aino: detach front as mine

### Questions, since settled
Each of these follows NOTES.md, but could put a wrong stitch in a sweater. In each, the exit code is 0, and `status` sets nothing aside. They all start from this script, and those that use both devices end with `settle`.

    devices aino eero
    aino: motif star xx
    aino: blank yoke 1x4
    aino: place star in yoke at 1,1 as left
    settle

1. **Should a recolour say that it left the old colour in a copy, or change it?** After `aino: detach left as mine`, `aino: set mine 1,1 x` and `aino: recolour x o`, the copy shows `x o`. It's half in the old yarn, though both stitches looked alike.
2. **Should `status` list a recolour that a detach missed,** as it does an override? After `aino: recolour x o` and `eero: detach left as mine`, the stitches that Aino saw turn to `o` are `x` again.
3. **Should `status` list an edit that a merge removes or hides?** After `aino: override left 1,1 v` and `eero: remove left`, the `v` is only in the log. The same goes for `aino: set yoke 1,3 v` and `eero: place star in yoke at 1,3 as far`.
4. **Should a member be told when their stitch loses a tie?** After `eero: set star 1,1 e` and then `aino: set star 1,1 a`, the stitch is `e`, because `eero` sorts after `aino`.

### What I tried
- 4,000 random scripts, on two to four devices, against a model that I wrote for this review. They mixed every kind of edit with shared names, repeats, loops, splits and faults. Every refusal, edit id, chart, trace, status and log matched, and the devices always ended with the same edits.
- Input from a link, a pipe, a folder, an empty or missing file and the program's own output. Text with a BOM, CRLF, bare CR, NUL or bad UTF-8, and stitches that are accented, invisible, `#` or `|`. Names that are also keywords, positions and repeats at their limits, and a full output device.
- Size: 2,500 placements in a 1000x1000 chart (1 s), 2,000 detached repeats (5 s), 1000x1000 motifs nested 30 deep (2 s), and up to 20 devices at 99% loss and 100% crashes (15 s at most).

## 2027-01-08, again, at cc07d77
One more bug of speed, which is minor because it takes extreme faults. I saw no wrong chart, trace or status, no lost edit and no panic. The code hasn't changed since the review above, so its bug is still open.

### Bug, since fixed: `settle` takes minutes when a long history meets heavy loss and crashes
Input: two members each set 1,500 stitches, under faults that a script may ask for.

    awk 'BEGIN {
      print "devices aino eero\naino: blank body 200x100\nsettle"
      print "faults loss 99% crash 100%"
      for (i = 0; i < 3000; i++)
        printf "%s: set body %d,%d x\n", i % 2 ? "eero" : "aino", i / 100 + 1, i % 100 + 1
      print "settle"
    }' | tmp/main -

Right answer: it ends in seconds. The simulation needs 2.2 million ticks to settle, but as many ticks under the same faults take 0.5 s after two `set` lines, and the 3,000 edits take 0.1 s under either fault alone. README.md's slowest `settle` is 15 s, for 10,000 edits on eight devices, and it doesn't warn of loss or crashes.

What it did: it took **6 to 7 minutes**, in both of two runs. The chart was then right.

| Devices | Edits | Faults | Time |
|-|-|-|-|
| 2 | 100 | `loss 99% crash 100%` | 2 s |
| 2 | 1,000 | `loss 99% crash 100%` | 47 s |
| 2 | 3,000 | `loss 99% crash 100%` | 373 and 416 s |
| 8 | 1,000 | `loss 99% crash 100%` | 331 s |
| 2 | 10,000 | `loss 99% crash 50%` | 192 s |
| 2 | 10,000 | `loss 99% crash 10%` | 10 s |
| 2 | 10,000 | `loss 90% crash 50%` | 1 s |

### Questions, since settled
These go on from the four above. Each follows the written rules, but loses a stitch that a member saw, with exit code 0. They start from this script, and end with `settle`.

    devices aino eero
    aino: motif star xx
    aino: blank band 1x4
    aino: place star in band at 1,1 as inner
    aino: blank yoke 1x6
    aino: place band in yoke at 1,1 as front
    settle

5. **Should `status` list an override that the detach of an outer placement missed?** After `aino: override inner 1,1 v` and `eero: detach front as mine`, the `v` goes from the yoke, and nothing is set aside. It stays in the band. NOTES.md's rule 7, "If a detach missed my override or my clear, `status` says so", reads as if it covered this. But its detailed rule, like the ticket, only covers an override on the very placement that's detached.
6. **Should a member be told that someone else's recolour got there first?** After `aino: recolour x o` and `eero: recolour x w`, the stitches that Eero saw turn to `w` are `o`, and nothing is set aside. His edit is the later one, which would win if it were a `set`, but it finds no `x`.
7. **Should `status` list a `set` on a copy that lost its placement?** After `aino: detach front as a`, `eero: detach front as e` and `eero: set e 1,1 v`, the `v` goes from the yoke. It stays in `e`, which isn't placed anywhere. `status` lists the lost detach but not the `set`, so whoever redoes the list by hand misses that stitch.

### What I tried
- The last ticket's "same answers, as fast as before", against a build of f1dc721. 2,000 random scripts with faults, splits and crashes gave the same output, errors and exit codes. Of 14 large scripts, none was as much as a second slower.
- 1,000 random scripts with recolours, each played with no faults and twice under random faults, seeds and restarts, and read on a different device each time. The refusals, status, log, charts and traces were the same.
- The 23 given cases and README.md's three transcripts, which all match. Over 100,000 ticks, loss, repeats and crashes come at the rates that are asked for.
- The command line: seeds at both limits, extra lines that are empty, hold a line break or aren't UTF-8, and a whole script given as extra lines. Real knitting symbols as stitches, and a `#` partway through a line, which is a stitch and not a comment.
- Long scripts, which are slow but end within a minute: 10,000 placements with their chart, status and log (14 s), 20,000 traces (12 s), 1,000 recolours of 5,000 `set` stitches (26 s), 5,000 edits with a `settle` after each on eight devices (31 s), and `tick 2000` on 30 devices that hold 3,000 edits, with `delay 1000` (52 s and 1 GB). 100 devices settle 1,000 edits in a second.
