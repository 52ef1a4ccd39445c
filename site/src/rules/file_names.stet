// Names for the files that the page downloads.

// Linux allows 255 bytes, and Chromium may add " (100).crdownload" while it writes the file. If
// that's too long it writes nothing, and the page isn't told.
const longest_name = 238

pub type FileName = Text where it.size <= longest_name

pub fn file_name(title: Str, ending: Str) -> FileName {
  require ending.size <= longest_name
  claim result.ends_with(ending)
  claim if title.size + ending.size <= longest_name { result == "{title}{ending}" }

  "{title}{ending}"
}
