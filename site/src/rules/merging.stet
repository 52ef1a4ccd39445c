// Who someone is, and what they allow, once the two entries that were made for them become one.
import ./cast { Cast, Permission, Subject, SubjectId }
import ./refusals { kept_permission, refuses_picture, refuses_sound, respects }

// There's no telling which of two answers came later, so the stricter one stands.
table merged_permission(kept: Permission, extra: Permission) -> Permission {
  :not_asked    | _             => extra
  _             | :not_asked    => kept
  :withdrawn    | _             => :withdrawn
  _             | :withdrawn    => :withdrawn
  :declined     | _             => :declined
  _             | :declined     => :declined
  :voice_only   | :picture_only => :declined
  :picture_only | :voice_only   => :declined
  :full         | _             => extra
  _             | _             => kept
}

// Opening a backup comes to another answer in just these cases. `kept_permission` says why.
claim every current: Permission {
  every backed_up: Permission {
    (kept_permission(current, backed_up) != merged_permission(current, backed_up))
      == ((current is :full | :voice_only | :picture_only and backed_up == :not_asked)
        or (current == :declined and backed_up == :withdrawn))
  }
}

// It has the identities of both, so that a backup from before the merge can't lift a refusal.
pub fn merged_subject(kept: Subject, extra: Subject) -> Subject {
  require kept.kind == extra.kind
  claim result.name == kept.name and result.kind == kept.kind
  claim result.description
    == if kept.description == "" { extra.description } else { kept.description }
  claim every number: Int {
    result.withheld_shots.has(number)
      == (kept.withheld_shots.has(number) or extra.withheld_shots.has(number))
  }

  claim every it: Text {
    result.identities.has(it) == (kept.identities.has(it) or extra.identities.has(it))
  }

  // An answer that nothing contradicts needn't be recorded again.
  claim if extra.permission == :not_asked or extra.permission == kept.permission {
    result.permission == kept.permission
  }

  claim if kept.permission == :not_asked { result.permission == extra.permission }

  // It refuses just what either did, so no later merge can allow that, whatever their order.
  claim refuses_picture(result) == (refuses_picture(kept) or refuses_picture(extra))
  claim refuses_sound(result) == (refuses_sound(kept) or refuses_sound(extra))

  // The harm: the merge allows what one of them refused, or an answer is made up.
  claim respects(result, kept, kept.withheld_shots)
    and respects(result, extra, extra.withheld_shots)
  claim result.permission == kept.permission
    or result.permission == extra.permission
    or (result.permission == :declined
      and (kept.permission, extra.permission) is (:voice_only, :picture_only)
        | (:picture_only, :voice_only))

  Subject {
    ..kept,
    description: if kept.description.is_empty() { extra.description } else { kept.description },
    permission: merged_permission(kept.permission, extra.permission),
    withheld_shots: kept.withheld_shots
      + extra.withheld_shots.filter(it => not kept.withheld_shots.has(it)),
    identities: kept.identities + extra.identities.filter(it => not kept.identities.has(it)),
  }
}

pub fn merged_cast(cast: Cast, extra: SubjectId, kept: SubjectId) -> Cast {
  require extra != kept
    and cast.has(extra)
    and cast.has(kept)
    and cast[extra].kind == cast[kept].kind
  claim result.keys() == cast.keys().filter(id => id != extra)
  claim every id: SubjectId {
    result.get(id)
      == if id == extra {
        none
      } else if id == kept {
        some(merged_subject(cast[kept], cast[extra]))
      } else {
        cast.get(id)
      }
  }

  var merged = cast.filter((id, _) => id != extra)
  prove merged.keys() == cast.keys().filter(id => id != extra)
  merged[kept] = merged_subject(cast[kept], cast[extra])
  merged
}
