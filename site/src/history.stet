// The earlier and later versions of the shoot that Undo and Redo go through.
import extra/undo
import ./rules/shoot { Shoot }

// The shoot as it once was, and the change that made it so.
data Version { shoot: Shoot, summary: Text }

var versions = undo.History<Version>.new(max_steps: 100)

// What the change that made the open shoot is called.
pub var last_summary = ""

// Whether the latest step of Undo is typing, which the next key will add to.
var was_typing = false

pub live can_undo = @versions.can_undo()
pub live can_redo = @versions.can_redo()

// Notes a change that has been made to `before`. Changes in a row with `is_typing` make one step,
// until `end_typing`.
pub fn record(take before: Shoot, summary: Str, is_typing: Bool) {
  if not (is_typing and @was_typing) { @versions.record(version_of(before)) }
  @was_typing = is_typing
  @last_summary = summary
}

pub fn end_typing() { @was_typing = false }

pub fn forget() {
  @versions.clear()
  end_typing()
}

// Returns the shoot as it was before the latest change, if there's one to undo.
pub fn step_back(take current: Shoot) -> Shoot? {
  var version = version_of(current)
  if not @versions.undo(edit version) { return none }
  arrive_at(version)
}

pub fn step_forward(take current: Shoot) -> Shoot? {
  var version = version_of(current)
  if not @versions.redo(edit version) { return none }
  arrive_at(version)
}

fn version_of(take shoot: Shoot) -> Version { Version { shoot, summary: @last_summary } }

fn arrive_at(take version: Version) -> Shoot {
  end_typing()
  @last_summary = version.summary
  version.shoot
}
