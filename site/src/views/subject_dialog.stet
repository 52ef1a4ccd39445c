// The dialog for a person's or a piece of music's details.
import widgets/dialog
import widgets/menus
import ../casting
import ../figures
import ../rules/cast { Subject, SubjectId }
import ../rules/merging { merged_subject }
import ../state
import ../wording { permission_label, shots_text }

var editing: SubjectId? = none

pub fn open(id: SubjectId) { @editing = id }

fn close() { @editing = none }

// If another tab removes them, the dialog mustn't come back for whoever next has their id.
task close_if_gone {
  run while @editing is some(id) and not state.shoot.cast.has(id)

  close()
}

// The question outlasts the dialog, so that a yes is answered even if another tab has closed that.
action ask_to_merge(extra_id: SubjectId, extra: Subject, kept_id: SubjectId, kept: Subject) {
  skip if running

  // `extra` is who they were when the dialog opened, and may have given an answer since.
  detail = merge_effects(state.shoot.cast[extra_id], kept)
  if await dialog.confirm(
    "Merge {extra.name} into {kept.name}?",
    detail: detail,
    accept: "Merge",
    is_destructive: true,
  ) {
    casting.merge(extra_id, extra, kept_id, kept)
    close()
  }
}

fn merge_effects(extra: Subject, kept: Subject) -> Text {
  merged = merged_subject(kept, extra)
  var text =
    "{kept.name} gets all of {extra.name}’s time in every shot, and {extra.name} is removed."
  if extra.permission != kept.permission {
    text += " {extra.name} is marked {badge(extra)} and {kept.name} {badge(kept)}, so {kept.name} will be marked {badge(merged)}."
  }

  withheld = figures.reviews.map(it => it.number).filter(it => merged.withheld_shots.has(it))
  if not withheld.is_empty() {
    text += " {kept.name} will be kept out of {shots_text(withheld)}."
  }

  text
}

fn badge(subject: Subject) -> Text { "“{permission_label(subject.kind, subject.permission)}”" }

pub view SubjectDialog() {
  if @editing is some(id) and state.shoot.cast.get(id) is some(subject) {
    <dialog.Dialog aria-label="Edit details" on.close={close()}>
      <SubjectForm id={id} subject={subject} key={id}/>
    </dialog.Dialog>
  }
}

view SubjectForm(id: SubjectId, subject: Subject) {
  var as_opened = subject
  var name: Text = subject.name
  var description: Text = subject.description

  live is_logged = state.shoot.features(id)
  live others = state.shoot.cast.filter((other, _) => state.shoot.can_merge(id, other))

  fn save() {
    casting.describe(id, @as_opened, @name, @description)
    close()
  }

  fn remove() {
    casting.remove(id, @as_opened)
    close()
  }

  <form on.submit={save()}>
    <h2>
      if subject.kind == :person { "Edit person" } else { "Edit music" }
    </h2>
    <label>"Name" <input maxlength="60" autocomplete="off" value={edit @name}/></label>
    <label>
      "Description"
      <input
        maxlength="120"
        autocomplete="off"
        placeholder="What will help you find them again"
        value={edit @description}
      />
    </label>
    if @is_logged {
      <small class="muted">
        "Anyone or anything that’s in a shot, or is tapped in, can’t be removed."
      </small>
    }
    if not @others.is_empty() {
      <div>
        <menus.Menu popup_label="Which one to keep">
          view label() { "Merge into…" }
          for other_id, other in @others key other_id {
            <menus.MenuItem
              class="choice"
              aria-label={other.name}
              on.click={ask_to_merge(id, @as_opened, other_id, other)}
            >
              <span class="choice-words">
                {other.name}<small class="muted">{other.description}</small>
              </span>
            </menus.MenuItem>
          }
        </menus.Menu>
      </div>
    }
    <footer>
      <button type="button" class="ghost danger apart" disabled={@is_logged} on.click={remove()}>
        "Remove"
      </button>
      <button type="button" on.click={close()}>"Cancel"</button>
      <button class="primary">"Save"</button>
    </footer>
  </form>
}
