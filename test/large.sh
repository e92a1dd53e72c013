#!/bin/sh
# Runs the built program on seven large jobs:
# - a whole sweater, made by eight members
# - a long loop of nested motifs
# - a detach of the largest motif, under the longest delay
# - edits after a million repeats
# - recolours of the largest blank
# - edits after a million stitches were written out or copied
# - settling a long history under heavy loss and crashes
set -e

# Eight members tile a 400x400 body with 1,600 placements, and make 2,000 stitch edits that turn
# every stitch of every motif into an x. One placement was detached first, and one stitch overridden.
awk 'BEGIN {
  print "devices d0 d1 d2 d3 d4 d5 d6 d7"
  print "faults loss 30% repeat 10% delay 3 crash 2%"
  print "d0: blank body 400x400"
  for (i = 0; i < 20; i++) print "d0: blank m" i " 10x10"
  print "settle"
  for (i = 0; i < 1600; i++) {
    printf "d%d: place m%d in body at %d,%d as p%d\n", i % 8, i % 20, int(i / 40) * 10 + 1, i % 40 * 10 + 1, i
    if (i % 10 == 0) print "tick 1"
  }
  print "settle\nd1: detach p7 as own\nd2: override p0 1,1 o"
  for (i = 0; i < 2000; i++) {
    printf "d%d: set m%d %d,%d x\n", i % 8, int(i / 100), int(i / 10) % 10 + 1, i % 10 + 1
    if (i % 10 == 0) print "tick 1"
  }
  print "settle"
}' > sweater
"$PROGRAM" sweater 'd5: chart body' > printed
count() { grep '|' printed | tr -cd "$1" | wc -c; }
test "$(count .)" -eq 100
test "$(count o)" -eq 1
test "$(count x)" -eq 159899

# Each of 300 motifs is placed twice in the next, while another member puts the last in the first.
awk 'BEGIN {
  print "devices aino eero"
  for (i = 1; i <= 300; i++) print "aino: motif m" i " .."
  print "settle\nsplit aino\neero: place m300 in m1 at 1,2 as back\neero: set m1 1,1 x"
  for (i = 1; i < 300; i++) {
    printf "aino: place m%d in m%d at 1,1 as a%d\n", i, i + 1, i
    printf "aino: place m%d in m%d at 1,2 as b%d\n", i, i + 1, i
  }
  print "heal\nsettle"
}' > loop
for device in aino eero; do
  "$PROGRAM" - "$device: status" "$device: trace m299 1,2" < loop > printed
  test "$(awk '$1 == "suspended" { printf "%s ", $2 }' printed)" = 'a299 b299 '
  test "$(grep -c ' shows ' printed)" -eq 298
  grep -q 'supplied by eero.302: set m1 1,1 x' printed
done

# The largest motif is detached under the longest delay, while another member clears an override.
for size in 1000x1000 1x1000000; do
  cat > largest <<END
devices d0 d1 d2 d3 d4 d5 d6 d7
faults loss 30% repeat 10% delay 1000 crash 2%
d0: blank body $size
d0: blank sweater $size
d0: place body in sweater at 1,1 as front
d0: override front 1,1 o
settle
d1: clear front 1,1
d2: detach front as mine
settle
END
  "$PROGRAM" largest 'd7: status' 'd7: chart sweater' > printed
  test "$(grep 'set aside' printed | tr -s ' ')" = ' set aside d1.5 clear front 1,1'
  test "$(count o)" -eq 1
  test "$(count .)" -eq 999999
done

# A million repeats don't slow 3,000 later edits, and nor do a million that have been removed.
for rows in 1000 1; do
  awk -v size="${rows}x$((1000000 / rows))" 'BEGIN {
    print "devices d0 d1 d2"
    print "faults loss 30% repeat 10% delay 3 crash 2%"
    print "d0: motif dot x\nd0: blank body " size
    print "d0: place dot in body at 1,1 as field repeat " size
    print "d0: place dot in body at 1,1 as gone repeat " size
    print "d0: remove gone\nsettle"
    for (i = 1; i <= 300; i++) {
      print "d0: remove field[1," i "]"
      print "d1: detach field[1," i + 300 "] as copy" i
      print "d2: override field 1," i + 600 " v"
    }
    for (i = 0; i < 2100; i++) print "d" i % 3 ": set dot 1,1 o"
    print "settle"
  }' > repeats
  timeout 15 "$PROGRAM" repeats 'd2: status' 'd2: chart body' > printed
  test "$(grep -c field printed)" -eq 601
  for stitch in . x v; do test "$(count $stitch)" -eq 300; done
  test "$(count o)" -eq 999100
done

# A recolour doesn't visit each stitch, so 3,000 of them are quick on the largest blank and field.
awk 'BEGIN {
  print "devices d0 d1 d2"
  print "faults loss 30% repeat 10% delay 3 crash 2%"
  print "d0: motif dot x\nd0: blank body 1000x1000"
  print "d0: place dot in body at 1,1 as field repeat 1000x500 gap 0x1"
  print "d0: override field 1,1 .\nd0: detach field[1,2] as mine"
  for (i = 0; i < 1500; i++) print "d0: recolour . w\nd0: recolour w . in body"
  print "settle\nd1: recolour . v\nd2: recolour x o\nsettle"
}' > recolours
timeout 15 "$PROGRAM" recolours 'd0: chart body' > printed
test "$(count v)" -eq 500001
test "$(count o)" -eq 499998
test "$(count x)" -eq 1

# A million stitches that were written out or copied don't slow later edits, even to those stitches.
awk 'BEGIN {
  for (i = 0; i < 1000; i++) row = row "."
  printf "devices aino\naino: motif mine"
  for (i = 0; i < 1000; i++) printf " %s", row
  print "\naino: motif dot x"
}' > written
cat > copied <<END
devices aino
aino: blank body 1000x1000
aino: blank sweater 1000x1000
aino: place body in sweater at 1,1 as front
aino: detach front as mine
aino: motif dot x
END
again() { awk -v times="$1" -v lines="$2" 'BEGIN { while (times-- > 0) print lines }'; }
for start in written copied; do
  edits=$(grep -c aino: $start)
  for motif in dot mine; do
    again 1000 "aino: set $motif 1,1 o" | cat $start - > sets
    timeout 10 "$PROGRAM" sets "aino: trace $motif 1,1" > printed
    diff - printed <<END
aino: trace $motif 1,1
    $motif 1,1 is o
      supplied by aino.$((edits + 1000)): set $motif 1,1 o
END
  done
  for where in '' ' in mine'; do
    again 1500 "aino: recolour . w$where\naino: recolour w .$where" | cat $start - > recolours
    timeout 10 "$PROGRAM" recolours 'aino: chart mine' > printed
    test "$(count .)" -eq 1000000
  done
done

# A long history settles though nearly every message is lost, and devices crash whenever they can.
for rows in 10 30; do
  awk -v edits=$((rows * 100)) 'BEGIN {
    print "devices aino eero\naino: blank body 200x100\nsettle"
    print "faults loss 99% crash 100%"
    for (i = 0; i < edits; i++)
      printf "%s: set body %d,%d x\n", i % 2 ? "eero" : "aino", i / 100 + 1, i % 100 + 1
  }' > crashes
  timeout 10 "$PROGRAM" crashes settle 'aino: chart body' 'eero: chart body' \
    'aino: trace body 10,100' 'eero: trace body 10,99' > printed
  test "$(count x)" -eq $((2 * rows * 100))
  grep -q 'supplied by eero.501: set body 10,100 x' printed
  grep -q 'supplied by aino.501: set body 10,99 x' printed
done
