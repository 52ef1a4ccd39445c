// The dialog that changes a mark, or adds one at the playhead.
import widgets/dialog
import ../correcting
import ../rules/lanes { possible_tracks }
import ../rules/shot { Mark, Shot }
import ../rules/shot_time { SpanProblem, read_span, time_text }
import ../state
import ../wording { track_name }

const usual_length = 5

pub view MarkDialog(shot: Shot, original: Mark?, playhead: Int, on.close) {
  var as_opened = shot
  var cast = state.shoot.cast
  var tracks = possible_tracks(@cast)
  var choice: Int = @tracks.find(original?.track else :star) else 0
  var from = time_text(original?.from else playhead)
  var to = time_text(original?.to else min(playhead + usual_length, shot.length))
  var note: Text = original?.note else ""
  var problem: SpanProblem? = none

  fn save() {
    (start, end) = read_span(@from, @to, @as_opened.length) catch e {
      @problem = e
      return
    }

    mark = Mark { track: @tracks[@choice], from: start, to: end, note: @note.trim() }
    correcting.save_mark(@as_opened, @cast, mark, original)
    on.close()
  }

  fn remove(mark: Mark) {
    correcting.remove_mark(@as_opened, mark)
    on.close()
  }

  <dialog.Dialog aria-label="Mark" on.close={on.close()}>
    <form on.submit={save()}>
      <h2>
        if original is none { "Add a missed mark" } else { "Correct a mark" }
      </h2>
      <label>
        "What happened"
        <select value={edit @choice}>
          for i, track in @tracks key i {
            <option value="{i}">{track_name(@cast, track)}</option>
          }
        </select>
      </label>
      <div class="times">
        <label>"From" <input autocomplete="off" value={edit @from}/></label>
        <label>"To" <input autocomplete="off" value={edit @to}/></label>
      </div>
      <label>"Add a note" <input maxlength="120" autocomplete="off" value={edit @note}/></label>
      if @problem is some(problem) {
        <p class="alert danger" role="alert">{explain(problem, @as_opened.length)}</p>
      }
      <footer>
        if original is some(mark) {
          <button type="button" class="ghost danger apart" on.click={remove(mark)}>"Delete"</button>
        }
        <button type="button" on.click={on.close()}>"Cancel"</button>
        <button class="primary">"Save"</button>
      </footer>
    </form>
  </dialog.Dialog>
}

fn explain(problem: SpanProblem, length: Int) -> Text {
  match problem {
    :unreadable_start => "Write the start as minutes and seconds, such as 1:05."
    :unreadable_end => "Write the end as minutes and seconds, such as 1:05."
    :backward => "The end has to come after the start."
    :past_the_end => "This shot ends at {time_text(length)}."
  }
}
