// Finds the saves that the page couldn't read, so that they can be downloaded.
import ./state

// Each is just as it was stored. The slot leaves one where it is until the next save, and then
// moves it to "shoot.unread", "shoot.unread.2" and so on.
pub fn find() -> List<Text> {
  var keys = Storage.keys(:unsent).filter(key => key.starts_with("{state.storage_key}.unread"))
  if state.is_unreadable { keys.push(state.storage_key) }
  keys.filter_map(key => Storage.get(:unsent, key))
}
