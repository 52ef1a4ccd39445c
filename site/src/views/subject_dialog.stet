// The dialog for a person's or a piece of music's details.
import widgets/dialog
import ../casting
import ../rules/cast { Subject, SubjectId }
import ../state

var editing: SubjectId? = none

pub fn open(id: SubjectId) { @editing = id }

fn close() { @editing = none }

// If another tab removes them, the dialog mustn't come back for whoever next has their id.
task close_if_gone {
  run while @editing is some(id) and not state.shoot.cast.has(id)

  close()
}

pub view SubjectDialog() {
  if @editing is some(id) and state.shoot.cast.get(id) is some(subject) {
    <dialog.Dialog aria-label="Edit details" on.close={close()}>
      <SubjectForm id={id} subject={subject} key={id}/>
    </dialog.Dialog>
  }
}

view SubjectForm(id: SubjectId, subject: Subject) {
  var as_opened = subject
  var name: Text = subject.name
  var description: Text = subject.description

  live is_logged = state.shoot.has_logged(id)

  fn save() {
    casting.describe(id, @as_opened, @name, @description)
    close()
  }

  fn remove() {
    casting.remove(id, @as_opened)
    close()
  }

  <form on.submit={save()}>
    <h2>
      if subject.kind == :person { "Edit person" } else { "Edit music" }
    </h2>
    <label>"Name" <input maxlength="60" autocomplete="off" value={edit @name}/></label>
    <label>
      "Description"
      <input
        maxlength="120"
        autocomplete="off"
        placeholder="What will help you find them again"
        value={edit @description}
      />
    </label>
    if @is_logged {
      <small class="muted">
        "Anyone or anything that’s in a shot, or is tapped in, can’t be removed."
      </small>
    }
    <footer>
      <button type="button" class="ghost danger apart" disabled={@is_logged} on.click={remove()}>
        "Remove"
      </button>
      <button type="button" on.click={close()}>"Cancel"</button>
      <button class="primary">"Save"</button>
    </footer>
  </form>
}
