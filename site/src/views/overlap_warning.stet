// The warning that some shots were logged over the same footage.
import ../figures
import ../rules/overlaps { Overlap, overlaps_among }
import ../state
import ../wording { shots_text }

pub view OverlapWarning() {
  live overlaps = overlaps_among(state.shoot.rate, figures.shots)

  if @overlaps.is_empty() { return }

  <div class="alert warning overlaps">
    <ul>
      for overlap in @overlaps { <li>{sentence(overlap)}</li> }
    </ul>
    <p>
      "The reel leaves out any shared frame that either blocks. If they’re different footage, correct a timecode or name both clips."
    </p>
  </div>
}

fn sentence(overlap: Overlap) -> Text {
  match overlap.others {
    [other] => "Shots {overlap.number} and {other} overlap."
    else => "Shot {overlap.number} overlaps {shots_text(overlap.others)}."
  }
}
