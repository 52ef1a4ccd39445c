// The shoot that's open. Every change goes through `change`.
import browser
import json
import storage
import extra/undo
import widgets/toasts
import ./rules/premise { Premise }
import ./rules/presence { longest_gap }
import ./rules/shoot { Shoot }
import ./rules/watch { Watch }
import ./sample { sample_shoot }
import ./timing

// The shoot as it once was, and the change that made it so.
pub data Version { shoot: Shoot, summary: Text }

pub var history = undo.History<Version>.new(max_steps: 100)
var last_summary = ""
var watch = Watch()

// Whether the latest step of Undo is typing, which the next key will add to.
var was_typing = false

pub const storage_key = "shoot"

// The area :unsent outlasts a browser that's killed, as a phone's often is. Once another tab has
// saved, Undo would erase its work, which might be a withdrawal, so the history is dropped.
live saved = storage.slot(
  storage_key,
  sample_shoot(),
  from_text: read_saved,
  area: :unsent,
  shows_notice: false,
  on.outside_change: forget_history(),
)

fn read_saved(text: Str) -> Shoot? {
  claim if result is some(it) { it.can_be_backed_up() }

  json.try_decode<Shoot>(text).map(it => it.mended().identified())
}

pub live shoot = @saved.value
pub live is_untouched_sample = @shoot == sample_shoot()
pub live is_unreadable = @saved.is_unreadable
pub live has_failed_to_save = @saved.has_failed
pub live is_rolling = @shoot.recording.is_rolling()

pub fn is_finished(shot_number: Int) -> Bool { shot_number < @shoot.recording.number }

// This wakes as each second of the shot begins. Times come from the clock and not from counting,
// so a reload or a sleeping screen loses nothing. Closing a tab hides it first.
task follow_clock {
  restart on @shoot.recording.started

  started = copy (@shoot.recording.started else return)
  document.on_visibilitychange(_ => if Window.is_visible() {
    _ = timing.now()
  } else {
    timing.note_hidden()
  })

  loop {
    now = timing.now()
    await sleep(Duration.from_ms(1000 - (now - started).ms().floor_mod(1000)))
  }
}

// `summary` is what Undo will call this change. If another tab has broken one of its `premises`,
// this says so, changes nothing and returns false.
pub fn change(
  summary: Str,
  premises: [Premise],
  make_change: pure fn(edit Shoot),
) -> ignorable Bool {
  change_at(timing.now(), summary, premises, make_change)
}

// For a change that uses the time itself, so that Undo knows it by the same reading. Changes
// in a row with `is_typing` make one step of Undo, until `end_typing`.
pub fn change_at(
  now: Moment,
  summary: Str,
  premises: [Premise],
  make_change: pure fn(edit Shoot),
  is_typing: Bool = false,
) -> ignorable Bool {
  catch_up()
  if not @is_rolling { timing.forget_presence_before(now) }
  before = Version { shoot: @shoot, summary: @last_summary }
  @watch.note(@shoot, now, timing.presence)
  is_accepted = @saved.change(newest => {
    if not premises.all(it => it.holds_in(newest)) { return false }
    make_change(edit newest)
    true
  })

  if not is_accepted {
    toasts.show(
      "That wasn’t saved, as another tab has changed the shoot. Check it, and try again.",
      kind: :error,
      duration: 10s,
    )
  } else if @shoot != before.shoot {
    if not (is_typing and @was_typing) { @history.record(before) }
    @was_typing = is_typing
    @last_summary = summary
  }

  is_accepted
}

pub fn end_typing() { @was_typing = false }

pub fn undo_change() {
  catch_up()
  var version = Version { shoot: @shoot, summary: @last_summary }
  if @history.undo(edit version) { restore(version, "Undid “{@last_summary}”") }
}

pub fn redo_change() {
  catch_up()
  var version = Version { shoot: @shoot, summary: @last_summary }
  if @history.redo(edit version) { restore(version, "Redid “{version.summary}”") }
}

// A tab that was frozen may not have heard another one save. Undo would write over that save, and
// a download would lack it.
pub fn catch_up() { @saved.read_again() }

fn forget_history() {
  @history.clear()
  end_typing()
}

fn restore(version: Version, report: Str) {
  now = timing.now()
  @watch.note(@shoot, now, timing.presence)
  restored = @watch.restored(version.shoot, now)
  if restored == version.shoot {
    toasts.show(report)
  } else {
    reason = "Shot {version.shoot.recording.number} stopped over {longest_gap.seconds()} seconds ago, so it stays cut."
    toasts.show(if restored == @shoot { reason } else { "{report}. {reason}" }, duration: 7s)
  }

  // After a failed save, `set` would write over what other tabs have saved since.
  @saved.change(shoot => shoot = copy restored)
  end_typing()
  @last_summary = version.summary
}
