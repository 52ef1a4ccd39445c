// The screen for going through the shots.
import ../rules/review { Review }
import ../rules/timecode { timecode }
import ../state
import ../wording { shot_name }
import ./strip { Legend, Strip }

pub view ShotsScreen() {
  <section class="panel">
    <header><h2>"Shots"</h2><Legend/></header>
    <ShotList/>
  </section>
}

pub view ShotList() {
  <ol class="shot-list">
    for review in state.reviews {
      <li><ShotSummary review={review}/></li>
    }
  </ol>
}

view ShotSummary(review: Review) {
  <div class="shot-line">
    <strong>{shot_name(review.shot)}</strong>
    <small>
      "{timecode(review.totals.cleared.seconds)} of {timecode(review.shot.length)} cleared"
    </small>
  </div>
  <Strip review={review}/>
}
