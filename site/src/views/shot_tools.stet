// Renaming, shortening and deleting a finished shot, and giving it a clip name and a timecode.
import icons { Icon }
import widgets/dialog
import ../correcting
import ../rules/shot { Shot }
import ../rules/shot_time { read_span, time_text }
import ../rules/smpte { Timecode }
import ../state
import ../wording { rate_text, timecode_refusal }

pub view ShotTools(shot: Shot) {
  var is_editing = false

  <div>
    <button
      class="ghost icon"
      aria-label="Edit shot"
      data-tip="Rename, shorten or set the timecode"
      on.click={@is_editing = true}
    >
      <Icon name={icons.pencil}/>
    </button>
    <button
      class="ghost icon"
      aria-label="Delete shot"
      data-tip="Delete shot"
      on.click={correcting.delete_shot(shot)}
    >
      <Icon name={icons.trash_2}/>
    </button>
  </div>
  if @is_editing {
    <ShotDialog shot={shot} key={shot.number} on.close={@is_editing = false}/>
  }
}

view ShotDialog(shot: Shot, on.close) {
  var as_opened = shot
  var title: Text = shot.title
  var end = time_text(shot.length)
  var clip: Text = shot.clip
  var timecode: Text = shot.timecode.map(it => it.written(state.shoot.rate)) else ""
  var problem = ""

  live rate = state.shoot.rate

  fn save() {
    (_, length) = read_span("0:00", @end, shot.length) catch _ {
      @problem = "Write a time from 0:01 to {time_text(shot.length)}."
      return
    }

    var first_frame: Timecode? = none
    if not @timecode.is_blank() {
      first_frame = @rate.read(@timecode) catch e {
        @problem = timecode_refusal(e, @rate)
        return
      }
    }

    correcting.save_shot(@as_opened, @title, length, @clip, first_frame)
    on.close()
  }

  <dialog.Dialog aria-label="Shot details" on.close={on.close()}>
    <form on.submit={save()}>
      <h2>"Shot {shot.number}"</h2>
      <label>"Title" <input maxlength="80" autocomplete="off" value={edit @title}/></label>
      <label>"Ends at" <input autocomplete="off" value={edit @end}/></label>
      <small class="muted">
        "If you tapped Cut late, end it sooner. Whatever was logged after that is dropped."
      </small>
      <label>"Clip name" <input autocomplete="off" value={edit @clip}/></label>
      <label>
        "Timecode" <input inputmode="numeric" autocomplete="off" value={edit @timecode}/>
      </label>
      <small class="muted">
        "The camera’s timecode at this shot’s 0:00, at {rate_text(@rate)}. Eight digits will do."
      </small>
      if not @problem.is_empty() { <p class="alert danger" role="alert">{@problem}</p> }
      <footer>
        <button type="button" on.click={on.close()}>"Cancel"</button>
        <button class="primary">"Save"</button>
      </footer>
    </form>
  </dialog.Dialog>
}
