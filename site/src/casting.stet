// Adding people and music, and recording what they allow.
import widgets/toasts
import ./rules/cast { Kind, Permission, Subject, SubjectId }
import ./rules/names { distinct_name }
import ./rules/shoot { Shoot }
import ./state
import ./wording { effect_text, name_of, permission_label }

pub fn add(name: Str, kind: Kind) {
  state.change("Add {kind.name}", shoot => shoot.add_subject(Subject {
    name: distinct_name(shoot.cast, name, kind),
    kind,
  }))
}

// A name that's left blank stays as it was.
pub fn describe(id: SubjectId, name: Str, description: Str) {
  subject = copy (state.shoot.cast.get(id) else return)
  wanted: Str = if name.is_blank() { subject.name } else { name }
  state.change("Edit {subject.name}", shoot => {
    shoot.describe(
      id,
      distinct_name(shoot.cast, wanted, subject.kind, renaming: id),
      description.trim(),
    )
  })
}

pub fn remove(id: SubjectId) {
  state.change("Remove {name_of(state.shoot.cast, id)}", shoot => shoot.remove_subject(id))
}

pub fn set_permission(id: SubjectId, permission: Permission) {
  subject = copy (state.shoot.cast.get(id) else return)
  if subject.permission == permission { return }
  change_and_report(
    "{subject.name}: {permission_label(subject.kind, permission)}",
    shoot => shoot.set_permission(id, permission),
  )
}

pub fn set_withheld(id: SubjectId, shot_number: Int, is_withheld: Bool) {
  standing = if is_withheld { "Kept out of" } else { "No longer kept out of" }
  change_and_report(
    "{name_of(state.shoot.cast, id)}: {standing} shot {shot_number}",
    shoot => shoot.set_withheld(id, shot_number, is_withheld),
  )
}

// A permission reaches shots that aren't on the screen, so the page says what became of them.
fn change_and_report(summary: Str, make_change: pure fn(edit Shoot)) {
  before = copy state.reviews
  state.change(summary, make_change)
  toasts.show("{summary}. {effect_text(before, state.reviews)}", duration: 7s)
}
