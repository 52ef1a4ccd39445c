// What someone has refused in the open shoot still stands once a backup replaces it.
import unicode
import ./cast { Cast, Permission, Subject }

// A backup from before there were identities has only names to go by.
pub fn is_same_subject(backed_up: Subject, current: Subject) -> Bool {
  backed_up.kind == current.kind
    and if backed_up.identities.is_empty() {
      unicode.name_key(backed_up.name) == unicode.name_key(current.name)
    } else {
      backed_up.identities.any(it => current.identities.has(it))
    }
}

// This is merging.stet's `merged_permission` but for two cases, which a claim there pins down. In a
// merge neither answer comes first. Here the open shoot can only take away from what the backup
// allows, so the backup's No release stands against any release, even a limited one. And the open
// shoot's Declined is kept as it is, even against the backup's Withdrawn.
pub table kept_permission(current: Permission, backed_up: Permission) -> Permission {
  :declined     | _             => :declined
  :withdrawn    | _             => :withdrawn
  :voice_only   | :full         => :voice_only
  :picture_only | :full         => :picture_only
  :voice_only   | :picture_only => :declined
  :picture_only | :voice_only   => :declined
  _             | _             => backed_up
}

// `subject` allows nothing in these shots that `current` has said no to.
pub spec fn respects(subject: Subject, current: Subject, shot_numbers: [Int]) -> Bool {
  (current.permission is not (:declined | :withdrawn)
      or subject.permission is :declined | :withdrawn)
    and (current.permission != :voice_only or subject.permission is not (:full | :picture_only))
    and (current.permission != :picture_only or subject.permission is not (:full | :voice_only))
    and every number in current.withheld_shots {
      if shot_numbers.has(number) { subject.withheld_shots.has(number) }
    }
}

// No release allows nothing, but refuses nothing either, so a later answer can lift it.
pub spec fn refuses_picture(subject: Subject) -> Bool {
  subject.permission is :voice_only | :declined | :withdrawn
}

pub spec fn refuses_sound(subject: Subject) -> Bool {
  subject.permission is :picture_only | :declined | :withdrawn
}

// The badge of `subject` says no to all that the badge of `was` did. This carries from each merge
// or backup to the next, which just not allowing it wouldn't.
pub spec fn still_refuses(subject: Subject, was: Subject) -> Bool {
  (refuses_picture(subject) or not refuses_picture(was))
    and (refuses_sound(subject) or not refuses_sound(was))
}

// The identities of anyone who's been merged from several of a backup's people. The backup parts
// them again, and if they shared these, they'd be taken for each other from then on.
pub fn parted_identities(backed_up: Cast, current: [Subject]) -> List<Text> {
  current
    .filter(merged => backed_up.count((_, it) => is_same_subject(it, merged)) > 1)
    .flat_map(merged => merged.identities)
}

// Someone in a backup that has these shots, once they've taken on the refusals of their `matches`
// in the open shoot, and their identities but for the `parted` ones.
pub fn with_refusals(
  backed_up: Subject,
  matches: [Subject],
  shot_numbers: [Int],
  parted: [Text],
) -> Subject {
  require matches.all(it => it.kind == backed_up.kind)
  claim every current in matches { respects(result, current, shot_numbers) }
  claim respects(result, backed_up, shot_numbers) and still_refuses(result, backed_up)
  claim every current in matches {
    still_refuses(result, current) or backed_up.permission == :not_asked
  }

  claim result.kind == backed_up.kind
    and result.name == backed_up.name
    and result.description == backed_up.description
  claim if matches.is_empty() { result == backed_up }

  var subject = copy backed_up
  for current in matches {
    subject.permission = kept_permission(current.permission, subject.permission)

    // A number that the backup lacks may go to a shot that's still to be filmed.
    subject.withheld_shots += current.withheld_shots.filter(
      it => shot_numbers.has(it) and not subject.withheld_shots.has(it)
    )
    subject.identities += current.identities.filter(
      it => not subject.identities.has(it) and not parted.has(it)
    )
  }

  subject
}
