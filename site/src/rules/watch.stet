// Undo and Redo can bring back a shot that was rolling. It's timed from its Roll, so it would take
// in all the time since it stopped, and those seconds, which nobody watched, would count as
// cleared.
import ./shoot { Shoot }

// A Cut that was tapped early can be taken back for this long.
pub const longest_gap = 10s

// When each shot was last rolling on the page, by its number and the time of its Roll.
pub type Watch { last_rolling: Map<(Int, Moment), Moment> = Map() }

pub fn Watch.new() -> Watch { Watch {} }

// A shot that was never noted counts as watched only at its Roll.
pub fn Watch.watched_until(self, shoot: Shoot) -> Moment? {
  claim (result is not none) == shoot.recording.is_rolling()

  started = try shoot.recording.started
  @last_rolling.get((shoot.recording.number, started)) else started
}

// Call this with the shoot that's on the page, before it's changed or replaced.
pub fn Watch.note(edit self, shoot: Shoot, now: Moment) {
  claim every other: Shoot {
    @watched_until(other)
      == if shoot.recording.is_rolling()
          and other.recording.number == shoot.recording.number
          and other.recording.started == shoot.recording.started {
            some(now)
          } else {
            (old self).watched_until(other)
          }
  }

  started = shoot.recording.started else return
  @last_rolling[(shoot.recording.number, started)] = now
}

// What a version of the shoot comes back as. After a long gap, its shot is cut where it stopped.
pub fn Watch.restored(self, version: Shoot, now: Moment) -> Shoot {
  claim match @watched_until(version) {
    some(until) if now - until > longest_gap => identical(result, version.after_cut(until))
    else => identical(result, version)
  }

  // The harm: a shot rolls on, or comes back longer, after more than ten seconds out of sight.
  claim if @watched_until(version) is some(until) and now - until > 10s {
    not result.recording.is_rolling() and every shot in result.shots {
      version.shots.has(shot) or shot.length == version.recording.length_at(until)
    }
  }

  match @watched_until(version) {
    some(until) if now - until > longest_gap => version.after_cut(until)
    else => version
  }
}
