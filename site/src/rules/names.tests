import ./examples { ada, ben, cast_of }

test "a name that's blank or taken is given a number" {
  cast = cast_of(:full, :full)
  expect distinct_name(cast, " Cy ", :person) == "Cy"
  expect distinct_name(cast, "  ", :music) == "Music 1"
  expect distinct_name(cast, "ADA", :person) == "ADA 2"
  expect distinct_name(cast, "Ada", :person, renaming: ada) == "Ada"
  expect distinct_name(cast, "Ada", :person, renaming: ben) == "Ada 2"
}
