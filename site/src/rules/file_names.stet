// Names for the files that the page downloads.
import unicode

// Linux allows 255 bytes, and Chromium may add " (100).crdownload" while it writes the file. If
// that's too long it writes nothing, and the page isn't told.
const longest_name = 238

pub type FileName = Text where it.size <= longest_name

// A title that's too long is cut between whole characters, as a reader would count them.
pub fn file_name(title: Str, ending: Str) -> FileName {
  require ending.size <= 20
  claim result.ends_with(ending)
  claim if title.size + ending.size <= longest_name { result == "{title}{ending}" }

  room = longest_name - ending.size
  if title.size <= room { return "{title}{ending}" }
  start = title.first_bytes(unicode.grapheme_start(title, room))

  // A letter can have so many marks that not even the first one fits.
  if start.is_empty() { "Shoot{ending}" } else { "{start}{ending}" }
}
