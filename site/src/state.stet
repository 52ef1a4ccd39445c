// The shoot that's open, and all that's worked out from it.
import ./rules/review { grand_totals, review }
import ./sample { sample_shoot }

pub var shoot = sample_shoot()

pub live reviews = @shoot.shots.map(shot => review(@shoot.cast, shot))
pub live totals = grand_totals(@reviews)
