// The button that downloads a backup, wherever one is offered.
import icons { Icon }
import ../downloads { download }
import ../state

pub view BackupButton() {
  <button type="button" on.click={download(:backup)}>
    <Icon name={icons.download}/>"Download a backup"
  </button>
}

// For a question before the shoot is replaced.
pub view BackupOffer() {
  if not state.is_untouched_sample { <div><BackupButton/></div> }
}
