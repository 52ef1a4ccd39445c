// Undo and Redo can bring back a shot that was rolling. It's timed from its Roll, so it would take
// in all the time since it stopped. A Cut can be taken back only within `longest_gap`.
import ./presence { Presence, longest_gap }
import ./shoot { Shoot }

// This keeps the presence as it was then, since the page's own forgets the shots that are over.
pub data Sighting { time: Moment, presence: Presence }

// When each shot was last rolling on the page, by its number and the time of its Roll.
pub type Watch { last_rolling: Map<(Int, Moment), Sighting> = Map() }

pub fn Watch.new() -> Watch { Watch {} }

// A shot that was never noted counts as watched only at its Roll.
pub fn Watch.last_sighting(self, shoot: Shoot) -> Sighting? {
  claim (result is not none) == shoot.recording.is_rolling()

  started = try shoot.recording.started
  @last_rolling.get((shoot.recording.number, started))
    else Sighting { time: started, presence: Presence() }
}

// Call this with the shoot that's on the page, before it's changed or replaced.
pub fn Watch.note(edit self, shoot: Shoot, now: Moment, presence: Presence) {
  claim every other: Shoot {
    @last_sighting(other)
      == if shoot.recording.is_rolling()
          and other.recording.number == shoot.recording.number
          and other.recording.started == shoot.recording.started {
            some(Sighting { time: now, presence })
          } else {
            (old self).last_sighting(other)
          }
  }

  started = shoot.recording.started else return
  @last_rolling[(shoot.recording.number, started)] = Sighting { time: now, presence }
}

// What a version of the shoot comes back as. After a long gap, its shot is cut where it stopped.
pub fn Watch.restored(self, version: Shoot, now: Moment) -> Shoot {
  claim match @last_sighting(version) {
    some(last) if now - last.time > longest_gap =>
      identical(result, version.after_cut(last.time, last.presence))
    else => identical(result, version)
  }

  claim if version.can_be_backed_up() { result.can_be_backed_up() }

  // The harm: a shot rolls on, or comes back longer, after more than ten seconds out of sight.
  claim if @last_sighting(version) is some(last) and now - last.time > 10s {
    not result.recording.is_rolling() and every shot in result.shots {
      version.shots.has(shot) or shot.length == version.recording.length_at(last.time)
    }
  }

  match @last_sighting(version) {
    some(last) if now - last.time > longest_gap => version.after_cut(last.time, last.presence)
    else => version
  }
}
