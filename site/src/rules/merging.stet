// Who someone is, and what they allow, once the two entries that were made for them become one.
import ./cast { Permission, Subject }

// There's no telling which of two answers came later, so the stricter one stands.
table merged_permission(kept: Permission, extra: Permission) -> Permission {
  :not_asked    | _             => extra
  _             | :not_asked    => kept
  :withdrawn    | _             => :withdrawn
  _             | :withdrawn    => :withdrawn
  :declined     | _             => :declined
  _             | :declined     => :declined
  :voice_only   | :picture_only => :not_asked
  :picture_only | :voice_only   => :not_asked
  :full         | _             => extra
  _             | _             => kept
}

// It has the identities of both, so that a backup from before the merge can't lift a refusal.
pub fn merged_subject(kept: Subject, extra: Subject) -> Subject {
  require kept.kind == extra.kind

  Subject {
    ..kept,
    description: if kept.description.is_empty() { extra.description } else { kept.description },
    permission: merged_permission(kept.permission, extra.permission),
    withheld_shots: kept.withheld_shots
      + extra.withheld_shots.filter(it => not kept.withheld_shots.has(it)),
    identities: kept.identities + extra.identities.filter(it => not kept.identities.has(it)),
  }
}
