// One shot in full.
import ../rules/review { Review }
import ../wording { shot_name }
import ./stretch_table { StretchTable }
import ./timeline { Timeline }

pub view ShotDetail(review: Review) {
  <article class="panel">
    <header><h2>{shot_name(review.shot)}</h2></header>
    <Timeline review={review}></Timeline>
    <StretchTable review={review}/>
  </article>
}
