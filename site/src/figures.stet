// All that's worked out from the open shoot. The shot that's rolling counts as far as it has got.
import ./rules/frames { Run }
import ./rules/ranking { rank }
import ./rules/reel { is_reel_empty, reel_of }
import ./rules/review { grand_totals, review }
import ./state
import ./timing

live rolling_shot = state.shoot.rolling_shot(timing.latest, timing.presence)
live finished_reviews = state.shoot.shots.map(shot => review(state.shoot.cast, shot))

pub live rolling_review = @rolling_shot.map(shot => review(state.shoot.cast, shot))

pub live reviews = if @rolling_review is some(rolling) {
  @finished_reviews + [rolling]
} else {
  @finished_reviews
}

// The finished shots, and then any that's rolling.
pub live shots = @reviews.map(it => it.shot)

pub live totals = grand_totals(@reviews)
pub live leads = rank(state.shoot.cast, @shots)

// The second that's under way in the shot that's rolling.
pub live second = if @rolling_shot is some(shot) { shot.length - 1 } else { 0 }

// The runs of frames that each finished shot gives to the reel.
pub fn reel() -> List<List<Run>> {
  reel_of(state.shoot.cast, state.shoot.rate, @shots, state.shoot.shots.size)
}

pub fn has_reel() -> Bool {
  not is_reel_empty(state.shoot.cast, state.shoot.rate, @shots, state.shoot.shots.size)
}
