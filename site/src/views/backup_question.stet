// The question before a backup replaces the open shoot. It follows what other tabs record.
import widgets/dialog
import widgets/toasts
import ../changes
import ../navigation
import ../rules/backup_effects { Kept, Loss, current_name, kept_by, losses_of }
import ../rules/cast { Cast, Subject }
import ../rules/shoot { Shoot }
import ../state
import ../wording { permission_label, shots_text }
import ./backup_button { BackupOffer }

pub view BackupQuestion(backup: Shoot, on.close, on.open) {
  var replaced = state.shoot.title
  var is_asking_again = false

  live opened = backup.opened_over(state.shoot.cast).cast
  live differences = kept_lines(backup.cast, @opened, state.shoot.cast)
  live losses: List<Text> = if state.is_untouched_sample {
    []
  } else {
    lost_lines(backup.cast, @opened, state.shoot.cast)
  }

  fn open() {
    // Another tab may have saved a refusal that this one hasn't heard of, and so hasn't named.
    named = copy @losses
    state.catch_up()
    @is_asking_again = state.shoot.title == @replaced and not @losses.all(it => named.has(it))
    if @is_asking_again { return }

    chosen = copy backup
    if changes.make(
      "Open a backup",
      [:title(@replaced)],
      shoot => shoot = chosen.opened_over(shoot.cast),
    ) {
      navigation.start_over()
      toasts.show("Opened “{backup.title}”.")
      on.open()
    } else {
      on.close()
    }
  }

  <dialog.AlertDialog
    aria-label="Open “{backup.title}”?"
    aria-describedby="backup-effects"
    on.close={on.close()}
  >
    <form on.submit={open()}>
      <div class="question" tabindex="0">
        <h2>"Open “{backup.title}”?"</h2>
        <div id="backup-effects" class="effects">
          <p class="muted">"It replaces “{@replaced}”."</p>
          if not @losses.is_empty() {
            <p class="danger">"These refusals will be lost:"</p>
            <ul class="losses">
              for i, line in @losses key i { <li>{line}</li> }
            </ul>
          }
          if not @differences.is_empty() {
            <p>"These refusals are kept, and will differ from the backup:"</p>
            <ul class="differences">
              for i, line in @differences key i { <li>{line}</li> }
            </ul>
          }
        </div>
      </div>
      if @is_asking_again {
        <p class="alert danger" role="alert">
          "Another tab has changed what will be lost. Check it, and try again."
        </p>
      }
      <BackupOffer/>
      <footer>
        <button type="button" autofocus on.click={on.close()}>"Cancel"</button>
        <button class="primary">"Open"</button>
      </footer>
    </form>
  </dialog.AlertDialog>
}

fn kept_lines(backed_up: Cast, opened: Cast, replaced: Cast) -> List<Text> {
  backed_up.keys().filter_map(id => {
    kept_text(try kept_by(backed_up[id], opened[id]), backed_up[id], replaced)
  })
}

fn lost_lines(backed_up: Cast, opened: Cast, replaced: Cast) -> List<Text> {
  replaced.values().flat_map(current => {
    losses_of(current, backed_up, opened).map(loss => loss_text(loss, current, backed_up))
  })
}

fn kept_text(kept: Kept, was: Subject, replaced: Cast) -> Text {
  var refusals = List<Text>()
  if kept.answer is some(answer) {
    label = permission_label(was.kind, answer)
    refusals.push("{label} instead of {permission_label(was.kind, was.permission)}")
  }

  if not kept.shots.is_empty() {
    refusals.push("kept out of {shots_text(kept.shots.sorted())}")
  }

  line_for(was.name, current_name(was, replaced), refusals)
}

fn loss_text(loss: Loss, current: Subject, backed_up: Cast) -> Text {
  var refusals = List<Text>()
  if loss.answer is some(answer) { refusals.push(permission_label(current.kind, answer)) }
  if not loss.shots.is_empty() {
    refusals.push("being kept out of {shots_text(loss.shots.sorted())}")
  }

  heir = if loss.heir is some(id) { backed_up[id] } else { current }
  line_for(heir.name, current.name, refusals)
}

// Such as "Walter (now Wally): Voice only, and being kept out of shot 4".
fn line_for(name_then: Str, name_now: Str, refusals: [Text]) -> Text {
  renamed = if name_now == name_then { "" } else { " (now {name_now})" }
  "{name_then}{renamed}: {refusals.join(", and ")}"
}
