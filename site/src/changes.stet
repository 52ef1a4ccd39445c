// The two ways in which this tab changes the open shoot. `make_at` makes a new change, as a step of
// Undo, and `restore` brings back a version for Undo or Redo. app.stet claims there's no other.
import widgets/toasts
import ./history
import ./rules/premise { Premise }
import ./rules/presence { longest_gap }
import ./rules/shoot { Shoot }
import ./rules/watch { Watch }
import ./state
import ./timing

var watch = Watch()

// `summary` is what Undo will call this change. If another tab has broken one of its `premises`,
// this says so, changes nothing and returns false.
pub fn make(summary: Str, premises: [Premise], make_change: pure fn(edit Shoot)) -> ignorable Bool {
  make_at(timing.now(), summary, premises, make_change)
}

// For a change that uses the time itself, as a tap does, so that Undo knows it by the same reading.
pub fn make_at(
  now: Moment,
  summary: Str,
  premises: [Premise],
  make_change: pure fn(edit Shoot),
  is_typing: Bool = false,
) -> ignorable Bool {
  state.catch_up()
  if not state.is_rolling { timing.forget_presence_before(now) }
  before = copy state.shoot
  @watch.note(state.shoot, now, timing.presence)
  is_accepted = state.save(premises, make_change)
  if not is_accepted {
    toasts.show(
      "That wasn’t saved, as another tab has changed the shoot. Check it, and try again.",
      kind: :error,
      duration: 10s,
    )
  } else if state.shoot != before {
    history.record(before, summary, is_typing)
  }

  is_accepted
}

pub fn undo() {
  state.catch_up()
  report = "Undid “{history.last_summary}”"
  if history.step_back(state.shoot) is some(earlier) { restore(earlier, report) }
}

pub fn redo() {
  state.catch_up()
  if history.step_forward(state.shoot) is some(later) {
    restore(later, "Redid “{history.last_summary}”")
  }
}

fn restore(version: Shoot, report: Str) {
  now = timing.now()
  @watch.note(state.shoot, now, timing.presence)
  restored = @watch.restored(version, now)
  if restored == version {
    toasts.show(report)
  } else {
    reason = "Shot {version.recording.number} stopped over {longest_gap.seconds()} seconds ago, so it stays cut."
    toasts.show(if restored == state.shoot { reason } else { "{report}. {reason}" }, duration: 7s)
  }

  state.save([], shoot => shoot = copy restored)
}
