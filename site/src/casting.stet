// Adding and merging people and music, and recording what they allow.
import page
import widgets/toasts
import ./changes
import ./figures
import ./rules/cast { Kind, Permission, Subject, SubjectId }
import ./rules/names { distinct_name }
import ./rules/premise { Premise }
import ./rules/shoot { Shoot }
import ./state
import ./wording { effect_text, permission_label }

pub fn add(name: Str, kind: Kind) {
  identity = page.uuid()
  changes.make("Add {kind.name}", [], shoot => shoot.add_subject(Subject {
    name: distinct_name(shoot.cast, name, kind),
    kind,
    identities: [identity],
  }))
}

// `subject` is who they were when their dialog opened. A name that's left blank stays as it was.
pub fn describe(id: SubjectId, subject: Subject, name: Str, description: Str) {
  wanted: Str = if name.is_blank() { subject.name } else { name }
  changes.make("Edit {subject.name}", [:name_and_description(id, subject)], shoot => {
    shoot.describe(
      id,
      distinct_name(shoot.cast, wanted, subject.kind, renaming: id),
      description.trim(),
    )
  })
}

pub fn remove(id: SubjectId, subject: Subject) {
  changes.make(
    "Remove {subject.name}",
    [:name_and_description(id, subject)],
    shoot => shoot.remove_subject(id),
  )
}

pub fn set_permission(id: SubjectId, subject: Subject, permission: Permission) {
  change_and_report(
    "{subject.name}: {permission_label(subject.kind, permission)}",
    [:name_and_description(id, subject)],
    shoot => shoot.set_permission(id, permission),
  )
}

pub fn set_withheld(id: SubjectId, subject: Subject, shot_number: Int, is_withheld: Bool) {
  standing = if is_withheld { "Kept out of" } else { "No longer kept out of" }
  change_and_report(
    "{subject.name}: {standing} shot {shot_number}",
    [:name_and_description(id, subject)],
    shoot => shoot.set_withheld(id, shot_number, is_withheld),
  )
}

// `extra` and `kept` are as they were shown when the merge was chosen.
pub fn merge(extra_id: SubjectId, extra: Subject, kept_id: SubjectId, kept: Subject) {
  change_and_report(
    "{extra.name}: Merged into {kept.name}",
    [
      :name_and_description(extra_id, extra),
      :identity(extra_id, extra),
      :name_and_description(kept_id, kept),
      :identity(kept_id, kept),
    ],
    shoot => shoot.merge(extra_id, kept_id),
  )
}

// These changes reach shots that aren't on the screen, so the page says what became of them.
fn change_and_report(summary: Str, premises: [Premise], make_change: pure fn(edit Shoot)) {
  state.catch_up()
  (cast, reviews) = (copy state.shoot.cast, copy figures.reviews)
  if changes.make(summary, premises, make_change) and state.shoot.cast != cast {
    toasts.show("{summary}. {effect_text(reviews, figures.reviews)}", duration: 7s)
  }
}
