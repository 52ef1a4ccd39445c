const answers: List<Permission> = [
  :not_asked, :full, :voice_only, :picture_only, :declined, :withdrawn,
]

// A row for each answer of the one that's kept, and a column for each of the other's.
const outcomes: List<List<Permission>> = [
  answers,
  [:full, :full, :voice_only, :picture_only, :declined, :withdrawn],
  [:voice_only, :voice_only, :voice_only, :declined, :declined, :withdrawn],
  [:picture_only, :picture_only, :declined, :picture_only, :declined, :withdrawn],
  [:declined, :declined, :declined, :declined, :declined, :withdrawn],
  List.filled(6, Permission.withdrawn),
]

test "every answer under one name meets every answer under the other" {
  (row, column) = (each(0..6), each(0..6))
  kept = Subject { name: "Ada", permission: answers[row] }
  extra = Subject { name: "Ben", permission: answers[column] }
  expect merged_subject(kept, extra) == Subject { name: "Ada", permission: outcomes[row][column] }
}

test "the other's description is taken only in place of none" {
  extra = Subject { name: "Ben", description: "No coat" }
  expect merged_subject(Subject { name: "Ada" }, extra).description == "No coat"
  expect merged_subject(Subject { name: "Ada", description: "Coat" }, extra).description == "Coat"
}

test "the kept-out shots and the identities of both are kept, once each" {
  kept = Subject { name: "Ada", withheld_shots: [3, 1], identities: ["a", "c"] }
  extra = Subject { name: "Ben", withheld_shots: [1, 2], identities: ["c", "b"] }
  expect merged_subject(kept, extra)
    == Subject { name: "Ada", withheld_shots: [3, 1, 2], identities: ["a", "c", "b"] }
}
