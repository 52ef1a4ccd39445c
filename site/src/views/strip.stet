// A shot drawn as one bar of cleared and blocked stretches, with its stars above.
import ../rules/review { Review }
import ../state
import ../wording { span_text, verdict }

pub view Strip(review: Review) {
  <div class="strip">
    <div class="stars">
      for i, mark in review.shot.marks if mark.track == :star key i {
        <Span
          from={mark.from}
          to={mark.to}
          length={review.shot.length}
          class="star"
          label={"{span_text(mark.from, mark.to)} ★ {mark.note}".trim()}
        />
      }
    </div>
    <Stretches review={review}/>
  </div>
}

pub view Stretches(review: Review) {
  <div class="stretches">
    for stretch in review.stretches {
      <Span
        from={stretch.from}
        to={stretch.to}
        length={review.shot.length}
        class={if stretch.is_cleared() { "cleared" } else { "blocked" }}
        label="{span_text(stretch.from, stretch.to)} {verdict(state.shoot.cast, stretch.blockers, stretch.is_unwatched)}"
      />
    }
  </div>
}

// A box that's placed along its parent by time.
pub view Span(from: Int, to: Int, length: Int, label: Str, ...div) {
  <div
    class="span"
    role="img"
    aria-label={label}
    data-tip={label}
    style.left="{percent(from, length)}%"
    style.width="{percent(to - from, length)}%"
    ...
  ></div>
}

pub fn percent(part: Int, whole: Int) -> F64 {
  if whole == 0 { 0.0 } else { F64(part) * 100.0 / F64(whole) }
}

pub view Legend() {
  <ul class="legend" aria-label="Key">
    <li><span class="swatch cleared"></span>"Cleared"</li>
    <li><span class="swatch blocked"></span>"Blocked"</li>
    <li><span class="swatch star"></span>"Starred"</li>
  </ul>
}
