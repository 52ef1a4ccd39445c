// The dialog that offers the editor's files, and makes and opens backups.
import browser
import icons { Icon }
import storage
import uploads
import widgets/dialog
import ../documents { read_backup }
import ../downloads { download }
import ../figures
import ../rules/shoot { Shoot }
import ../state
import ../unreadable_saves
import ../wording { shots_text }
import ./backup_button { BackupButton }
import ./backup_question { BackupQuestion }
import ./overlap_warning { OverlapWarning }

pub view FilesDialog(on.close) {
  var problem = ""
  var chosen: Shoot? = none

  action open(file: File) {
    skip if running

    @problem = ""
    backup = read_backup(await Files.read_text(file) else "") else {
      @problem = "That file isn’t a backup from this page, or it’s damaged. Nothing was changed."
      return
    }

    state.catch_up()
    @chosen = backup
  }

  <dialog.Dialog aria-label="Export and back up" on.close={on.close()}>
    <div class="stack">
      <h2>"Export and back up"</h2>
      <section>
        <h3>"For the editor"</h3>
        <p class="muted">
          "Every stretch, as it stands now. Send a new sheet if a permission changes."
        </p>
        <button on.click={download(:sheet)}>
          <Icon name={icons.sheet}/>"Download stretches (CSV)"
        </button>
      </section>
      <ReelOffer/>
      <section>
        <h3>"Backup"</h3>
        <p class="muted">
          "The shoot is kept only in this browser. A backup can be opened on any device."
        </p>
        <div class="row">
          <BackupButton/>
          <uploads.FileButton
            accept=".json,application/json"
            multiple={false}
            on.files={for file in value { open(file) }}
          >
            <Icon name={icons.folder_open}/>"Open a backup"
          </uploads.FileButton>
        </div>
      </section>
      <UnreadableSaves/>
      if not @problem.is_empty() { <p class="alert danger" role="alert">{@problem}</p> }
      <footer><button on.click={on.close()}>"Close"</button></footer>
    </div>
  </dialog.Dialog>
  if @chosen is some(backup) {
    <BackupQuestion backup={backup} on.close={@chosen = none} on.open={on.close()}/>
  }
}

view ReelOffer() {
  live is_empty = not figures.has_reel()
  live left_out = state.shoot.shots.filter(it => it.timecode is none).map(it => it.number)

  <section>
    <p class="muted">
      "The reel is an edit list of the cleared frames in every finished shot. Send a new one if a permission changes."
    </p>
    <button disabled={@is_empty} on.click={download(:reel)}>
      <Icon name={icons.film}/>"Download the reel (EDL)"
    </button>
    <div role="status">
      if not @left_out.is_empty() {
        <p class="left-out">"Left out for lack of a timecode: {shots_text(@left_out)}."</p>
      }
      if @is_empty {
        <p class="left-out">
          "There’s no reel, as no finished shot with a timecode has a cleared frame."
        </p>
      }
    </div>
    <OverlapWarning/>
  </section>
}

view UnreadableSaves() {
  var saves = unreadable_saves.find()

  fn look_again() {
    state.catch_up()
    @saves = unreadable_saves.find()
  }

  live other_tabs = storage.watch(state.storage_key, on.outside_change: look_again())

  if @saves.is_empty() { return }

  <section>
    <h3>"Set aside"</h3>
    <p class="muted">
      "What the page couldn’t read is kept just as it was, in case it can be mended."
    </p>
    for i, text in @saves key i {
      <button on.click={download(:unreadable(text))}>
        <Icon name={icons.download}/>
        if @saves.size == 1 {
          "Download the unreadable save"
        } else {
          "Download unreadable save {i + 1}"
        }
      </button>
    }
  </section>
}
