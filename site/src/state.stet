// The shoot that's open, as this browser has saved it. Only changes.stet changes it.
import json
import storage
import ./history
import ./rules/premise { Premise }
import ./rules/shoot { Shoot }
import ./sample { sample_shoot }

pub const storage_key = "shoot"

// The area :unsent outlasts a browser that's killed, as a phone's often is. Once another tab has
// saved, Undo would erase its work, which might be a withdrawal, so the history is dropped.
live saved = storage.slot(
  storage_key,
  sample_shoot(),
  from_text: read_saved,
  area: :unsent,
  shows_notice: false,
  on.outside_change: history.forget(),
)

fn read_saved(text: Str) -> Shoot? {
  claim if result is some(it) { it.can_be_backed_up() }

  json.try_decode<Shoot>(text).map(it => it.mended().identified())
}

pub live shoot = @saved.value
pub live is_untouched_sample = @shoot == sample_shoot()
pub live is_unreadable = @saved.is_unreadable
pub live has_failed_to_save = @saved.has_failed
pub live is_rolling = @shoot.recording.is_rolling()

pub fn is_finished(shot_number: Int) -> Bool { shot_number < @shoot.recording.number }

// A tab that was frozen may not have heard another one save. Undo would write over that save, and
// a download would lack it.
pub fn catch_up() { @saved.read_again() }

// Changes the newest saved shoot, unless one of the premises doesn't hold in it. It doesn't use
// `set`, which after a failed save would write over what other tabs have saved since.
pub fn save(premises: [Premise], make_change: pure fn(edit Shoot)) -> ignorable Bool {
  @saved.change(newest => {
    if not premises.all(it => it.holds_in(newest)) { return false }
    make_change(edit newest)
    true
  })
}
