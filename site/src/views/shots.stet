// The screen for going through the shots, one at a time.
import ../figures
import ../navigation
import ../rules/review { Review }
import ../rules/shot_time { time_text }
import ../wording { shot_name }
import ./clip_name { ClipName }
import ./overlap_warning { OverlapWarning }
import ./shot_detail { ShotDetail }
import ./strip { Legend, Strip }

// The newest shot stands in until one is chosen, or if that one has gone.
live current =
  figures.reviews.first_where(it => it.number == navigation.chosen_shot) else figures.reviews.last()

pub view ShotsScreen() {
  <div class="shots">
    <section class="panel">
      <header><h2>"Shots"</h2><Legend/></header>
      <OverlapWarning/>
      <ShotList reviews={figures.reviews} current={@current?.number} shows_clips={true}/>
      if not figures.reviews.is_empty() {
        <p class="total">
          "{time_text(figures.totals.cleared.seconds)} of {time_text(figures.totals.all().seconds)} cleared in all"
        </p>
      }
    </section>
    if @current is some(review) { <ShotDetail review={review} key={review.number}/> }
  </div>
}

pub view ShotList(reviews: [Review], current: Int? = none, shows_clips: Bool = false) {
  if reviews.is_empty() {
    <p class="empty">"No shots yet. Each one appears here once you roll."</p>
  }
  <ol class="shot-list">
    for review in reviews {
      <li>
        <button
          class="plain shot"
          aria-label={shot_name(review.shot)}
          aria-current={review.number == current}
          on.click={navigation.open_shot(review.number)}
        >
          <ShotSummary review={review} shows_clip={shows_clips}/>
        </button>
      </li>
    }
  </ol>
}

view ShotSummary(review: Review, shows_clip: Bool) {
  <div class="shot-line">
    <span>
      <strong>{shot_name(review.shot)}</strong>
      if shows_clip { <ClipName shot={review.shot}/> }
    </span>
    <small>
      "{time_text(review.totals.cleared.seconds)} of {time_text(review.shot.length)} cleared"
    </small>
  </div>
  <Strip review={review}/>
}
