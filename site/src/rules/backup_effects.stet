// Which of the open shoot's refusals a backup will keep, and which it will lose, so that she can be
// told before it's opened.
import ./cast { Cast, Permission, Subject, SubjectId }
import ./refusals { is_same_subject, refuses_picture, refuses_sound, still_refuses }

// What someone in a backup will take on from the open shoot: another answer on their badge, being
// kept out of more shots, or both.
pub data Kept { answer: Permission?, shots: List<Int> }

// `opened` is who they become when the backup is opened.
pub fn kept_by(backed_up: Subject, opened: Subject) -> Kept? {
  // The harm: someone isn't as the backup has them, and that goes without being named.
  claim (result?.answer else backed_up.permission) == opened.permission
  claim every number: Int {
    (result is some(kept) and kept.shots.has(number))
      == (opened.withheld_shots.has(number) and not backed_up.withheld_shots.has(number))
  }

  // Nothing is named that the backup has already.
  claim if result is some(kept) {
    kept.answer != backed_up.permission and (kept.answer is not none or not kept.shots.is_empty())
  }

  is_same_answer = opened.permission == backed_up.permission
  shots = opened.withheld_shots.filter(number => not backed_up.withheld_shots.has(number))
  if is_same_answer and shots.is_empty() { return none }
  Kept { answer: if is_same_answer { none } else { opened.permission }, shots }
}

// What someone in a backup is called in the open shoot. If they were merged before the backup, they
// may be several people there, and keep their name if any of those has it.
pub fn current_name(backed_up: Subject, replaced: Cast) -> Text {
  names = replaced.values().filter(it => is_same_subject(backed_up, it)).map(it => it.name)
  if names.has(backed_up.name) { backed_up.name } else { names.first() else backed_up.name }
}

// What someone in the open shoot will lose: the answer on their badge, being kept out of some
// shots, or both. `heir` is who they are in the backup, if it has them.
pub data Loss { heir: SubjectId?, answer: Permission?, shots: List<Int> }

// `backed_up` is the backup's cast, and `opened` is what that becomes. A backup from before a merge
// has `current` as several people, and a refusal is only kept if each of them has it.
pub fn losses_of(current: Subject, backed_up: Cast, opened: Cast) -> List<Loss> {
  spec is_missing = every _, was in backed_up { not is_same_subject(was, current) }

  // The harm: a refusal goes without being named. One that's kept isn't named either.
  claim (any loss in result { loss.answer == current.permission })
    == ((refuses_picture(current) or refuses_sound(current))
      and (is_missing or any id, was in backed_up {
        is_same_subject(was, current) and not still_refuses(opened[id], current)
      }))

  claim every number: Int {
    (any loss in result { loss.shots.has(number) })
      == (current.withheld_shots.has(number)
        and (is_missing or any id, was in backed_up {
          is_same_subject(was, current) and not opened[id].withheld_shots.has(number)
        }))
  }

  heirs = backed_up.keys().filter(id => is_same_subject(backed_up[id], current))
  losses: List<Loss> = if heirs.is_empty() {
    [loss_to(current, none, :not_asked, [])]
  } else {
    heirs.map(id => loss_to(current, id, opened[id].permission, opened[id].withheld_shots))
  }

  prove every id, was in backed_up {
    if is_same_subject(was, current) {
      heirs.has(id)
        and losses.has(loss_to(current, id, opened[id].permission, opened[id].withheld_shots))
    }
  }

  prove is_missing == heirs.is_empty()
  prove is_missing or every loss in losses {
    any id, was in backed_up {
      is_same_subject(was, current)
        and loss == loss_to(current, id, opened[id].permission, opened[id].withheld_shots)
    }
  }

  losses.filter(it => it.answer is not none or not it.shots.is_empty())
}

fn loss_to(current: Subject, heir: SubjectId?, permission: Permission, withheld: [Int]) -> Loss {
  is_kept = current.permission is :not_asked | :full
    or permission == current.permission
    or permission.refuses_all
  Loss {
    heir,
    answer: if is_kept { none } else { current.permission },
    shots: current.withheld_shots.filter(number => not withheld.has(number)),
  }
}
