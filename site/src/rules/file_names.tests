import unicode

type Count = Int where 0 <= it <= 250

// Each is one character to a reader, of 1 to 25 bytes.
const characters: List<Text> = ["x", "é", "e\u{301}", "喫", "🎬", "🇯🇵", "👨‍👩‍👧‍👦"]

test "a name keeps as many of the title's whole characters as fit" (lead: Count, count: Count) {
  (character, ending) = (each(characters), each(" backup.json", " stretches.csv"))
  title = "a".repeat(lead % 25) + character.repeat(count)
  var expected = ""
  for it in unicode.graphemes(title) {
    if expected.size + it.size + ending.size > 238 { break }
    expected.add(it)
  }

  expect file_name(title, ending) == "{expected}{ending}"
}

expect file_name("a" + "\u{20dd}".repeat(79), " backup.json") == "Shoot backup.json"
