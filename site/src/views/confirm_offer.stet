// The offer to confirm a shot's unwatched spans. It lies over the monitor's picture, so that its
// coming and going moves nothing.
import icons { Icon }
import ../correcting
import ../rules/shot { Shot }
import ../wording { span_text }

pub view ConfirmOffer(shot: Shot) {
  if shot.unwatched.is_empty() { return }

  <div class="confirm-offer" role="group" aria-label="Unwatched time">
    <p><strong>"Unwatched time."</strong><span>" Is the log right?"</span></p>
    <div class="spans">
      for span in shot.unwatched key span {
        <button on.click={correcting.confirm(shot, span)}>
          <Icon name={icons.check}/>"Confirm {span_text(span.from, span.to)}"
        </button>
      }
    </div>
  </div>
}
