// The question before a backup replaces the open shoot. It follows what other tabs record.
import widgets/dialog
import widgets/toasts
import ../navigation
import ../rules/cast { Cast, Subject }
import ../rules/losses { Loss, losses_of }
import ../rules/refusals { is_same_subject }
import ../rules/shoot { Shoot }
import ../state
import ../wording { permission_label, shots_text }
import ./files_dialog { BackupOffer }

pub view BackupQuestion(backup: Shoot, on.close, on.open) {
  var replaced = state.shoot.title
  var is_asking_again = false

  live differences = differences_from(backup, state.shoot.cast)
  live losses: List<Text> = if state.is_untouched_sample {
    []
  } else {
    losses_from(backup, state.shoot.cast)
  }

  fn open() {
    // Another tab may have saved a refusal that this one hasn't heard of, and so hasn't named.
    named = copy @losses
    state.catch_up()
    @is_asking_again = state.shoot.title == @replaced and not @losses.all(it => named.has(it))
    if @is_asking_again { return }

    chosen = copy backup
    if state.change(
      "Open a backup",
      [:title(@replaced)],
      shoot => shoot = chosen.opened_over(shoot.cast),
    ) {
      navigation.start_over()
      toasts.show("Opened “{backup.title}”.")
      on.open()
    } else {
      on.close()
    }
  }

  <dialog.AlertDialog
    aria-label="Open “{backup.title}”?"
    aria-describedby="backup-effects"
    on.close={on.close()}
  >
    <form on.submit={open()}>
      <div class="question" tabindex="0">
        <h2>"Open “{backup.title}”?"</h2>
        <div id="backup-effects" class="effects">
          <p class="muted">"It replaces “{@replaced}”."</p>
          if not @losses.is_empty() {
            <p class="danger">"These refusals will be lost:"</p>
            <ul class="losses">
              for i, line in @losses key i { <li>{line}</li> }
            </ul>
          }
          if not @differences.is_empty() {
            <p>"These refusals are kept, and will differ from the backup:"</p>
            <ul class="differences">
              for i, line in @differences key i { <li>{line}</li> }
            </ul>
          }
        </div>
      </div>
      if @is_asking_again {
        <p class="alert danger" role="alert">
          "Another tab has changed what will be lost. Check it, and try again."
        </p>
      }
      <BackupOffer/>
      <footer>
        <button type="button" autofocus on.click={on.close()}>"Cancel"</button>
        <button class="primary">"Open"</button>
      </footer>
    </form>
  </dialog.AlertDialog>
}

// A line for each one who won't be as the backup has them.
fn differences_from(backup: Shoot, replaced: Cast) -> List<Text> {
  var lines = List<Text>()
  for id, kept in backup.opened_over(replaced).cast {
    was = backup.cast[id]
    var changes = List<Text>()
    if kept.permission != was.permission {
      label = permission_label(kept.kind, kept.permission)
      changes.push("{label} instead of {permission_label(was.kind, was.permission)}")
    }

    shots = kept.withheld_shots.filter(number => not was.withheld_shots.has(number))
    if not shots.is_empty() { changes.push("kept out of {shots_text(shots.sorted())}") }
    if not changes.is_empty() {
      lines.push("{both_names(was, replaced)}: {changes.join(", and ")}")
    }
  }

  lines
}

// A line for each one with a refusal that won't be kept.
fn losses_from(backup: Shoot, replaced: Cast) -> List<Text> {
  opened = backup.opened_over(replaced).cast
  replaced.values().flat_map(current => {
    losses_of(current, backup.cast, opened).map(loss => loss_text(loss, current, backup.cast))
  })
}

fn loss_text(loss: Loss, current: Subject, backed_up: Cast) -> Text {
  var refusals = List<Text>()
  if loss.answer is some(answer) { refusals.push(permission_label(current.kind, answer)) }
  if not loss.shots.is_empty() {
    refusals.push("being kept out of {shots_text(loss.shots.sorted())}")
  }

  name = match loss.heir {
    some(heir) if backed_up[heir].name != current.name =>
      "{backed_up[heir].name} (now {current.name})"
    else => current.name
  }

  "{name}: {refusals.join(", and ")}"
}

// Someone who was merged before the backup may be several people in the open shoot.
fn both_names(backed_up: Subject, replaced: Cast) -> Text {
  names = replaced.values().filter(it => is_same_subject(backed_up, it)).map(it => it.name)
  match names.first() {
    some(name) if not names.has(backed_up.name) => "{backed_up.name} (now {name})"
    else => backed_up.name
  }
}
