// What this tab lets go of when another has moved the outing or trial on, or ended it.
import widgets/toasts
import ./ending
import ./game
import ./screens
import ./venture { VentureKind }

// Another tab has saved.
pub fn notice_other_tab() {
  // The way down may no longer be due.
  if screens.screen == :turnaround { return screens.open_first_screen() }
  if screens.phase is some(:finishing | :reviewing) { return }
  if screens.attempt?.bookmark() is some(held) and game.progress.bookmark() != held {
    give_up_attempt()
  }
}

// Another tab's play has replaced what this one couldn't save. Both counted on from the same save,
// so a number here may stand for something else there. Whatever goes by one has to be dropped: the
// showing that she's to answer, and the venture that she's being asked about ending.
pub fn drop_unsaved_play(has_lost_rounds: Bool) {
  if screens.has_route_in_hand and screens.attempt?.has_spent_look() == true { give_up_attempt() }
  ending.withdraw_question()
  if has_lost_rounds {
    toasts.show(
      "You played on in another tab, so the climbing that couldn't be saved here is lost.",
      kind: :warning,
      duration: 0s,
    )
  }
}

pub fn give_up_attempt() {
  if screens.attempt?.venture_kind() is some(kind) { tell_her(kind) }
}

// Says that her outing or trial has moved on or ended, and offers whatever is now due.
pub fn tell_her(kind: VentureKind) { screens.open(:gave_way(kind, screens.direction)) }
