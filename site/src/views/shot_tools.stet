// Renaming, shortening and deleting a finished shot.
import icons { Icon }
import widgets/dialog
import ../correcting
import ../rules/shot { Shot }
import ../rules/timecode { read_span, timecode }

pub view ShotTools(shot: Shot) {
  var is_editing = false

  <div>
    <button
      class="ghost icon"
      aria-label="Edit shot"
      data-tip="Rename or shorten"
      on.click={@is_editing = true}
    >
      <Icon name={icons.pencil}/>
    </button>
    <button
      class="ghost icon"
      aria-label="Delete shot"
      data-tip="Delete shot"
      on.click={correcting.delete_shot(shot)}
    >
      <Icon name={icons.trash_2}/>
    </button>
  </div>
  if @is_editing {
    <ShotDialog shot={shot} key={shot.number} on.close={@is_editing = false}/>
  }
}

view ShotDialog(shot: Shot, on.close) {
  var as_opened = shot
  var title: Text = shot.title
  var end = timecode(shot.length)
  var is_refused = false

  fn save() {
    (_, length) = read_span("0:00", @end, shot.length) catch _ {
      @is_refused = true
      return
    }

    correcting.save_shot(@as_opened, @title, length)
    on.close()
  }

  <dialog.Dialog aria-label="Shot details" on.close={on.close()}>
    <form on.submit={save()}>
      <h2>"Shot {shot.number}"</h2>
      <label>"Title" <input maxlength="80" autocomplete="off" value={edit @title}/></label>
      <label>"Ends at" <input autocomplete="off" value={edit @end}/></label>
      <small class="muted">
        "If you tapped Cut late, end it sooner. Whatever was logged after that is dropped."
      </small>
      if @is_refused {
        <p class="alert danger" role="alert">
          "Write a time from 0:01 to {timecode(shot.length)}."
        </p>
      }
      <footer>
        <button type="button" on.click={on.close()}>"Cancel"</button>
        <button class="primary">"Save"</button>
      </footer>
    </form>
  </dialog.Dialog>
}
