// Which edits have to be set aside, in terms of what each detach's maker really held. None of this
// is built into the program.
import ./design {
  Design, changes_losing_copy, first_detach, has_shown, is_losing_detach, losing_copies_are_found,
}
import ./edits { Edit, MotifId, are_grounded, includes, includes_all, is_oldest_first, makes_motif }
import ./ledger { Ledger, complete_edits_are_grounded, no_edit_is_skipped }

// A detach that took the placement didn't know of this edit, or the edit was made on a copy that
// lost the placement, by a member who didn't know that yet.
pub spec fn was_missed(ledger: Ledger, edits: [Edit], change: Edit) -> Bool {
  match change.action {
    :override(link, _, _) => not has_shown(edits, link)
      or (first_detach(edits, link) is some(detach)
        and not includes(ledger.basis(detach.id), change))
    :detach(_, _, _, _) => is_losing_detach(edits, change)
    else => changes_losing_copy(edits, change)
      and not changes_losing_copy(ledger.basis(change.id), change)
  }
}

pub proof fn just_the_missed_are_set_aside(ledger: Ledger, edits: [Edit], change: Edit) {
  require ledger.is_sound(), every held in edits { ledger.has(held) }
  require is_oldest_first(edits), are_grounded(edits), includes(edits, change)
  claim Design.of(edits).is_set_aside(change) == was_missed(ledger, edits, change)

  losing_copies_are_found(edits, change)
  if change.action is :override(link, _, _) and first_detach(edits, link) is some(detach) {
    no_edit_is_skipped(ledger, ledger.basis(detach.id), change)
  }
}

// Unless a detach is itself set aside, a member is told of each override or clear that it missed,
// and is never told to redo one that its maker had.
pub proof fn nothing_vanishes_unlisted(ledger: Ledger, edits: [Edit], detach: Edit, change: Edit) {
  require ledger.is_sound(), every held in edits { ledger.has(held) }
  require is_oldest_first(edits), are_grounded(edits), includes_all(edits, [detach, change])
  require detach.action is :detach(ended, _, _, _)
    and change.action is :override(link, _, _)
    and link == ended
  claim Design.of(edits).is_set_aside(detach)
    or Design.of(edits).is_set_aside(change) != includes(ledger.basis(detach.id), change)

  just_the_missed_are_set_aside(ledger, edits, change)
}

// When a detach is set aside, a member is told of each change to its copy, and is never told to
// redo one that was made on a device that already listed the detach.
pub proof fn no_work_on_a_copy_vanishes_unlisted(
  ledger: Ledger,
  edits: [Edit],
  known: [Edit],
  detach: Edit,
  change: Edit,
) {
  require ledger.is_sound(), every held in edits { ledger.has(held) }
  require is_oldest_first(edits), are_grounded(edits), includes_all(edits, [detach, change])
  require detach.action is :detach(_, _, _, _)
  require match change.action {
    :set(motif, _, _) | :place(_, _, motif, _) => motif.origin == detach.id
    :recolour(recolouring) => recolouring.within?.origin == detach.id
    else => false
  }

  require identical(known, ledger.basis(change.id))
  claim Design.of(edits).is_set_aside(change)
    == (Design.of(edits).is_set_aside(detach) and not Design.of(known).is_set_aside(detach))

  complete_edits_are_grounded(ledger, known, known)
  prove includes(known, detach) by { prove makes_motif(known, MotifId { origin: detach.id }) }
  prove changes_losing_copy(edits, change) == is_losing_detach(edits, detach)
  prove changes_losing_copy(known, change) == is_losing_detach(known, detach)
  just_the_missed_are_set_aside(ledger, edits, change)
}
