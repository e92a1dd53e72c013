// Which motifs are shown inside which. A link that would put a motif inside itself is refused.
import ./edits { MotifId }

pub type Nesting {
  inner: Map<MotifId, Set<MotifId>> = Map(),
  lifts: ProofOnly<List<Lift>> = proof_only([]),
}
  // Every link leads to a lower motif, so no chain of them comes back to where it started.
  claim every outer: MotifId {
    every inner: MotifId {
      if @links(outer, inner) { @height(inner) < @height(outer) }
    }
  }

pub fn Nesting.new() -> Nesting {
  claim every outer: MotifId {
    every inner: MotifId { not result.links(outer, inner) }
  }

  Nesting {}
}

pub spec fn Nesting.links(self, outer: MotifId, inner: MotifId) -> Bool {
  @inner.get(outer) is some(motifs) and motifs.has(inner)
}

// No link leads out of this set.
pub spec fn Nesting.is_closed(self, motifs: Set<MotifId>) -> Bool {
  every outer: MotifId {
    every inner: MotifId {
      if motifs.has(outer) and @links(outer, inner) { motifs.has(inner) }
    }
  }
}

// `inner` is `outer` itself, or is in it at some depth.
pub spec fn Nesting.contains(self, outer: MotifId, inner: MotifId) -> Bool {
  every motifs: Set<MotifId> {
    if motifs.has(outer) and @is_closed(motifs) { motifs.has(inner) }
  }
}

// Heights are only for the proof. Linking to a motif lifts everything outside it above it.
data Lift { above: MotifId, unmoved: Set<MotifId> }

spec fn height_after(lifts: [Lift], motif: MotifId) -> Int {
  claim result >= 0

  lift = lifts.last() else return 0
  earlier = lifts[..lifts.size - 1]
  rise = if lift.unmoved.has(motif) { 0 } else { height_after(earlier, lift.above) + 1 }
  height_after(earlier, motif) + rise
}

pub spec fn Nesting.height(self, motif: MotifId) -> Int { height_after(@lifts, motif) }

spec fn Nesting.is_explored(self, outer: MotifId, found: Set<MotifId>) -> Bool {
  every inner: MotifId {
    if @links(outer, inner) { found.has(inner) }
  }
}

// Every motif that's placed in another.
spec fn Nesting.placed(self) -> [MotifId] { @inner.values().flat_map(motifs => motifs.keys()) }

spec fn unfound(motifs: [MotifId], found: Set<MotifId>) -> Int {
  motifs.count(motif => not found.has(motif))
}

proof fn finding_leaves_fewer(motifs: [MotifId], before: Set<MotifId>, after: Set<MotifId>) {
  require every motif in before { after.has(motif) }
  claim unfound(motifs, after) <= unfound(motifs, before)
  claim if any motif in motifs { after.has(motif) and not before.has(motif) } {
    unfound(motifs, after) < unfound(motifs, before)
  }

  if not motifs.is_empty() {
    finding_leaves_fewer(motifs[..motifs.size - 1], before, after)
  }
}

// Returns `top` and every motif in it, at any depth.
pub fn Nesting.contents(self, top: MotifId) -> Set<MotifId> {
  claim result.has(top) and @is_closed(result)
  claim every motif in result { @contains(top, motif) }
  claim terminates

  var found = Set.of([top]), waiting: List<MotifId> = [top]
  while waiting.pop() is some(outer) {
    invariant found.has(top) and every motif in waiting { found.has(motif) }
    invariant every motif in found { @contains(top, motif) }
    invariant every motif in found { waiting.has(motif) or @is_explored(motif, found) }
    decreases waiting.size + unfound(@placed(), found)

    motifs = @inner.get(outer) else continue
    spec work_left = waiting.size + unfound(@placed(), found)
    for motif in motifs {
      invariant found.has(top) and found.has(outer) and every other in waiting { found.has(other) }
      invariant every other in found { @contains(top, other) }
      invariant every other in found {
        other == outer or waiting.has(other) or @is_explored(other, found)
      }

      invariant every other in motifs { _rest.has(other) or found.has(other) }
      invariant waiting.size + unfound(@placed(), found) <= work_left

      if not found.has(motif) {
        spec before = found
        found.add(motif)
        prove @placed().has(motif)
        proof finding_leaves_fewer(@placed(), before, found)
        waiting.push(motif)
      }
    }
  }

  found
}

// Returns false, and changes nothing, if the link would put a motif inside itself.
pub fn Nesting.link(edit self, outer: MotifId, inner: MotifId) -> Bool {
  claim result == not (old self).contains(inner, outer)
  claim every a: MotifId {
    every b: MotifId {
      @links(a, b) == ((old self).links(a, b) or (result and a == outer and b == inner))
    }
  }

  contents = @contents(inner)
  if contents.has(outer) { return false }
  @inner.get_or_insert(outer, Set()).add(inner)
  @lifts = proof_only(@lifts + [Lift { above: inner, unmoved: contents }])
  true
}

pub proof fn chains_descend(nesting: Nesting, chain: [MotifId]) {
  require every i in 1..chain.size { nesting.links(chain[i - 1], chain[i]) }
  claim every i in 1..chain.size { nesting.height(chain[i]) < nesting.height(chain[0]) }
}
