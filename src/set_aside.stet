// Which edits `status` lists as set aside, so that they can be redone. There are two causes:
// - A detach missed an override or a clear of its repeat, because its maker didn't hold that edit.
// - A detach lost its repeat to an earlier one. Its copy is then a losing copy, which the repeat
//   never shows, and so is any copy that was detached while the repeat seemed to show it.
//
// The rule comes first, then the spec that it's held to, and then the proofs.
import ./design { Design, first_detach, has_shown }
import ./edits {
  Action, Edit, MotifId, are_grounded, includes, includes_all, is_oldest_first, makes_motif,
}
import ./ledger { Ledger, complete_edits_are_grounded, no_edit_is_skipped }

// `change` is one of the edits that the design was worked out from.
pub fn is_set_aside(design: Design, change: Edit) -> Bool {
  match change.action {
    :override(link, _, _) => match design.ended_by.get(link)?.action {
      some(:detach(_, _, _, seen)) => not seen.has(change.id)
      // A link that hasn't ended is the repeat's own, or is to a losing copy.
      else => design.placements.get(link.placement)?.link(link.repeat) != link
    }
    :detach(_, _, _, _) => has_lost(design, change)
    :set(_, _, _) | :place(_, _, _, _) | :recolour(_) =>
      is_in_losing_copy(design, change.action) and not change.knew_copy_had_lost
    :create(_, _, _) | :remove(_, _) => false
  }
}

// Returns true if the edit is a detach that didn't get its repeat.
fn has_lost(design: Design, detach: Edit) -> Bool {
  detach.action is :detach(link, _, _, _) and design.ended_by.get(link)?.id != detach.id
}

// A device also asks this as it makes an edit, and keeps the answer in `knew_copy_had_lost`.
pub fn is_in_losing_copy(design: Design, action: Action) -> Bool {
  made_in(action) is some(id)
    and design.motifs.get(id) is some(motif)
    and has_lost(design, motif.made_by)
}

// Returns the motif that a set, a placement or a recolour with `in` is made in.
fn made_in(action: Action) -> MotifId? {
  match action {
    :set(motif, _, _) | :place(_, _, motif, _) => motif
    :recolour(recolouring) => recolouring.within
    :create(_, _, _) | :remove(_, _) | :override(_, _, _) | :detach(_, _, _, _) => none
  }
}

// The spec. It goes by the edits and what their makers really held, and shares no code with the
// rule, so that one slip can't change both.

// The edit is a detach that came second, or was made through a link that its repeat never had.
spec fn is_losing_detach(changes: [Edit], detach: Edit) -> Bool {
  detach.action is :detach(link, _, _, _)
    and (not has_shown(changes, link) or first_detach(changes, link)?.id != detach.id)
}

// The edit is a set of this motif, a recolour in it or a placement in it.
spec fn is_made_in(change: Edit, motif: MotifId) -> Bool {
  match change.action {
    :set(target, _, _) | :place(_, _, target, _) => target == motif
    :recolour(recolouring) => recolouring.within == motif
    :create(_, _, _) | :remove(_, _) | :override(_, _, _) | :detach(_, _, _, _) => false
  }
}

pub spec fn changes_losing_copy(changes: [Edit], change: Edit) -> Bool {
  any detach in changes {
    is_made_in(change, MotifId { origin: detach.id }) and is_losing_detach(changes, detach)
  }
}

// An override or a clear is set aside if a detach missed it, or if it was made on a losing copy. A
// detach is if it lost. Work in a losing copy is unless its maker already knew of the loss.
pub spec fn must_be_set_aside(ledger: Ledger, edits: [Edit], change: Edit) -> Bool {
  match change.action {
    :override(link, _, _) => not has_shown(edits, link)
      or (first_detach(edits, link) is some(detach)
        and not includes(ledger.basis(detach.id), change))
    :detach(_, _, _, _) => is_losing_detach(edits, change)
    else => changes_losing_copy(edits, change)
      and not changes_losing_copy(ledger.basis(change.id), change)
  }
}

pub proof fn losing_copies_are_found(changes: [Edit], change: Edit) {
  require is_oldest_first(changes), are_grounded(changes)
  claim is_in_losing_copy(Design.of(changes), change.action) == changes_losing_copy(changes, change)
}

pub proof fn just_the_right_edits_are_set_aside(ledger: Ledger, edits: [Edit], change: Edit) {
  require ledger.is_sound(), every held in edits { ledger.has(held) }
  require is_oldest_first(edits), are_grounded(edits), includes(edits, change)
  claim is_set_aside(Design.of(edits), change) == must_be_set_aside(ledger, edits, change)

  losing_copies_are_found(edits, change)
  if change.action is :override(link, _, _) and first_detach(edits, link) is some(detach) {
    no_edit_is_skipped(ledger, ledger.basis(detach.id), change)
  }
}

// Unless a detach is itself set aside, a member is told of each override or clear that it missed,
// and is never told to redo one that its maker had.
pub proof fn no_override_vanishes_unlisted(
  ledger: Ledger,
  edits: [Edit],
  detach: Edit,
  change: Edit,
) {
  require ledger.is_sound(), every held in edits { ledger.has(held) }
  require is_oldest_first(edits), are_grounded(edits), includes_all(edits, [detach, change])
  require detach.action is :detach(ended, _, _, _)
    and change.action is :override(link, _, _)
    and link == ended
  claim is_set_aside(Design.of(edits), detach)
    or is_set_aside(Design.of(edits), change) != includes(ledger.basis(detach.id), change)

  just_the_right_edits_are_set_aside(ledger, edits, change)
}

// When a detach is set aside, a member is told of each change to its copy, and is never told to
// redo one that was made on a device that already listed the detach.
pub proof fn no_work_on_a_copy_vanishes_unlisted(
  ledger: Ledger,
  edits: [Edit],
  known: [Edit],
  detach: Edit,
  change: Edit,
) {
  require ledger.is_sound(), every held in edits { ledger.has(held) }
  require is_oldest_first(edits), are_grounded(edits), includes_all(edits, [detach, change])
  require detach.action is :detach(_, _, _, _)
  require match change.action {
    :set(motif, _, _) | :place(_, _, motif, _) => motif.origin == detach.id
    :recolour(recolouring) => recolouring.within?.origin == detach.id
    else => false
  }

  require identical(known, ledger.basis(change.id))
  claim is_set_aside(Design.of(edits), change)
    == (is_set_aside(Design.of(edits), detach) and not is_set_aside(Design.of(known), detach))

  complete_edits_are_grounded(ledger, known, known)
  prove includes(known, detach) by { prove makes_motif(known, MotifId { origin: detach.id }) }
  prove changes_losing_copy(edits, change) == is_losing_detach(edits, detach)
  prove changes_losing_copy(known, change) == is_losing_detach(known, detach)
  just_the_right_edits_are_set_aside(ledger, edits, change)
}
