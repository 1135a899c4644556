// The progress that the tabs share, as this tab knows it. The page's other state builds on this.
import ./giving_way
import ./progress { Progress }
import ./round { Round }
import ./recovery/merging_slot { merging_slot }
import ./trial { Trial }
import ./venture { VentureKind }

// Every change goes through `change`, which starts from what's stored, since a tab may not have
// heard what another has done.
pub live stored = merging_slot(
  on.outside_change: giving_way.notice_other_tab(),
  on.overruled: giving_way.drop_unsaved_play(value),
)

pub live progress: Progress = @stored.value
pub live underway: Round? = @progress.underway()
pub live venture_kind: VentureKind? = @progress.venture?.kind()
pub live trial: Trial? = if @progress.venture is some(:trial(current)) { current } else { none }

pub fn new_seed() -> Int { Random.below(1 << 48) }
