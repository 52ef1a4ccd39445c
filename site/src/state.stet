// The shoot that's open, and all that's worked out from it. Every change goes through `change`.
import storage
import ./rules/ranking { rank }
import ./rules/review { grand_totals, review }
import ./rules/shoot { Shoot }
import ./sample { sample_shoot }

// The area :unsent outlasts a browser that's killed, as a phone's often is.
live saved = storage.slot("shoot", sample_shoot(), area: :unsent)

var now = Clock.now()

pub live shoot = @saved.value
pub live is_rolling = @shoot.recording.is_rolling()

live rolling_shot = @shoot.rolling_shot(@now)
live finished_reviews = @shoot.shots.map(shot => review(@shoot.cast, shot))

pub live rolling_review = @rolling_shot.map(shot => review(@shoot.cast, shot))

pub live reviews = if @rolling_review is some(rolling) {
  @finished_reviews + [rolling]
} else {
  @finished_reviews
}

pub live totals = grand_totals(@reviews)
pub live leads = rank(@shoot.cast, @reviews.map(it => it.shot))

// The second that's under way in the shot that's rolling.
pub live second = if @rolling_shot is some(shot) { shot.length - 1 } else { 0 }

pub fn is_finished(shot_number: Int) -> Bool { shot_number < @shoot.recording.number }

// This wakes as each second of the shot begins. Times come from the clock and not from counting,
// so a reload or a sleeping screen loses nothing.
task follow_clock {
  restart on @shoot.recording.started

  started = copy (@shoot.recording.started else return)
  loop {
    @now = Clock.now()
    await sleep(Duration.from_ms(1000 - (@now - started).ms().floor_mod(1000)))
  }
}

pub fn change(make_change: pure fn(edit Shoot)) { @saved.change(make_change) }
