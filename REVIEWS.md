# Reviews

## 2027-01-08, at ddc8886
One bug, of speed. I saw no wrong chart, trace or status, no lost edit and no panic.

### Bug: a large written-out motif or copy slows every later edit, to minutes
Input: a 1000x1000 motif, which is the largest allowed, and then 3,000 recolours.

    awk 'BEGIN {
      for (i = 0; i < 1000; i++) row = row "."
      printf "devices aino\naino: motif body"
      for (i = 0; i < 1000; i++) printf " %s", row
      print ""
      for (i = 0; i < 1500; i++) print "aino: recolour . w\naino: recolour w ."
    }' | tmp/main -

Right answer: it ends in about a second. README.md says "A recolour takes no longer on a large motif than on a small one", and the same recolours of a 1000x1000 `blank` do take 0.14 s.

What it did: it took **about 140 s**, in both of two runs.

| The motif | Lines after it | Time |
|-|-|-|
| 3x3, written out | 3,000 recolours | 0.08 s |
| 400x400, written out | 3,000 recolours | 8 s |
| 1000x1000, written out | none | 0.04 s |
| 1000x1000, written out | 3,000 recolours | 140 s |
| 1000x1000 blank | `motif dot x`, and 1,000 of `set dot 1,1 o` | 0.01 s |
| 1000x1000, written out | the same, which never touch it | 57 s |
| a copy of a 400x400 blank | 3,000 recolours | 7 s |
| a copy of a 1000x1000 blank | none | 0.14 s |
| a copy of a 1000x1000 blank | 3,000 recolours | 56 to 62 s |

Nobody has to write out a large motif to meet this, since one `detach` of a sweater's body is enough. The copies above were made by:

    aino: blank body 1000x1000
    aino: blank sweater 1000x1000
    aino: place body in sweater at 1,1 as front
    aino: detach front as mine

### For the owner to decide
Each of these follows NOTES.md, but could put a wrong stitch in a sweater. In each, the exit code is 0, and `status` sets nothing aside. They all start from this script, and those that use both devices end with `settle`.

    devices aino eero
    aino: motif star xx
    aino: blank yoke 1x4
    aino: place star in yoke at 1,1 as left
    settle

1. **Should a recolour say that it left the old colour in a copy, or change it?** After `aino: detach left as mine`, `aino: set mine 1,1 x` and `aino: recolour x o`, the copy shows `x o`. It's half in the old yarn, though both stitches looked alike. This is the open question in NOTES.md.
2. **Should `status` list a recolour that a detach missed,** as it does an override? After `aino: recolour x o` and `eero: detach left as mine`, the stitches that Aino saw turn to `o` are `x` again.
3. **Should `status` list an edit that a merge removes or hides?** After `aino: override left 1,1 v` and `eero: remove left`, the `v` is only in the log. The same goes for `aino: set yoke 1,3 v` and `eero: place star in yoke at 1,3 as far`.
4. **Should a member be told when their stitch loses a tie?** After `eero: set star 1,1 e` and then `aino: set star 1,1 a`, the stitch is `e`, because `eero` sorts after `aino`.

### What I tried
- 4,000 random scripts, on two to four devices, against a model that I wrote for this review. They mixed every kind of edit with shared names, repeats, loops, splits and faults. Every refusal, edit id, chart, trace, status and log matched, and the devices always ended with the same edits.
- Input from a link, a pipe, a folder, an empty or missing file and the program's own output. Text with a BOM, CRLF, bare CR, NUL or bad UTF-8, and stitches that are accented, invisible, `#` or `|`. Names that are also keywords, positions and repeats at their limits, and a full output device.
- Size: 2,500 placements in a 1000x1000 chart (1 s), 2,000 detached repeats (5 s), 1000x1000 motifs nested 30 deep (2 s), and up to 20 devices at 99% loss and 100% crashes (15 s at most).
