import ./edits { Action, Link }
import ./grid { Coordinate, Extent, Frame, Length }
import ./sample_edits { at, motif_id, numbered, placement_id }
import ./tiling { Tiling, first_repeat }

fn column(number: Int) -> Cell { Cell { row: 1, column: number } }
fn strip(columns: Length) -> Extent { Extent { rows: 1, columns } }

fn once_at(start: Coordinate, columns: Length, is_mirrored: Bool = false) -> Tiling {
  Tiling { first: Frame { row: 1, column: start, extent: strip(columns), is_mirrored } }
}

const pair = motif_id(1)
const band = motif_id(2)
const cuff = motif_id(3)
const mirrored = placement_id(5)
const edging = placement_id(6)

// A pair is placed twice in a band, which hangs over the edge of a cuff. These actions follow,
// starting at time 7.
fn after(actions: [Action]) -> Chart {
  start: List<Action> = [
    :create("pair", strip(2), Map.of_pairs([(column(1), Char('a')), (column(2), Char('b'))])),
    :create("band", strip(4), Map()),
    :create("cuff", strip(4), Map()),
    :place("plain", pair, band, once_at(1, 2)),
    :place("mirrored", pair, band, once_at(3, 2, is_mirrored: true)),
    :place("edging", band, cuff, once_at(2, 4)),
  ]
  var history = History()
  for change in numbered(start + actions) { _ = history.add(change) }

  Chart.of(history)
}

// Column 1 comes first here.
fn Chart.symbols(self, motif: MotifId) -> Text {
  [1, 2, 3, 4].map(number => "{@stitch(motif, column(number)).symbol}").join("")
}

test "a motif edit reaches mirrored and nested placements" {
  expect after([]).symbols(band) == "abba"
  chart = after([:set(pair, column(2), 'x')])
  expect chart.symbols(band) == "axxa"
  expect chart.symbols(cuff) == ".axx"
  expect chart.trace_of(cuff, column(4)) == Trace {
    stitch: Stitch { symbol: 'x', source: at(7) },
    steps: [
      Step { placement: edging, repeat: first_repeat, motif: band, cell: column(3) },
      Step { placement: mirrored, repeat: first_repeat, motif: pair, cell: column(2) },
    ],
    holder: :motif(pair),
  }
}

test "an override stops a motif edit at one stitch of one placement" {
  link = Link { placement: edging, motif: band }
  chart = after([:override(link, column(4), 'o'), :set(pair, column(2), 'x')])
  expect chart.symbols(band) == "axxa"
  expect chart.symbols(cuff) == ".axo"
  expect chart.trace_of(cuff, column(4)).holder == :override(edging, first_repeat)
}

test "a snapshot is mirrored and overridden, and remembers where its stitches came from" {
  chart = after([:override(Link { placement: mirrored, motif: pair }, column(4), 'o')])
  expect chart.snapshot(chart.design.placements[mirrored], first_repeat) == Map.of_pairs([
    (column(1), Stitch { symbol: 'b', source: at(1) }),
    (column(2), Stitch { symbol: 'o', source: at(7) }),
  ])
}
