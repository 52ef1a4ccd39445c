// Keeps names distinct, so that a release is never recorded against the wrong Ann.
import unicode
import ./cast { Cast, Kind, SubjectId }

// A blank name becomes "Person 1" or "Music 1", and a second Ann becomes "Ann 2". `renaming` is
// whoever is being renamed, as they may keep their own name.
pub fn distinct_name(cast: Cast, typed: Str, kind: Kind, renaming: SubjectId? = none) -> Text {
  taken =
    Set.of(cast.keys().filter(id => id != renaming).map(id => unicode.name_key(cast[id].name)))
  name = unicode.trim(typed)
  if not name.is_empty() and not taken.has(unicode.name_key(name)) { return name }

  stem: Str = if not name.is_empty() { name } else if kind == :person { "Person" } else { "Music" }
  var number = if name.is_empty() { 1 } else { 2 }
  while taken.has(unicode.name_key("{stem} {number}")) { number += 1 }
  "{stem} {number}"
}
