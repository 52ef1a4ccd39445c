// The buttons at the top of every screen.
import icons { Icon }
import ../changes
import ../figures
import ../history
import ../navigation
import ../rules/shot_time { time_text }
import ../state
import ./shoot_menu { ShootMenu }

pub view Toolbar() {
  <div class="tools">
    if state.is_rolling and navigation.screen != :log {
      <button
        class="ghost"
        aria-label="Back to the shot that’s rolling"
        on.click={navigation.go_to(:log)}
      >
        <span class="tally"></span>
        "{time_text(figures.second)}"
      </button>
    }
    <button
      class="ghost icon"
      aria-label="Undo"
      data-tip="Undo"
      disabled={not history.can_undo}
      on.click={changes.undo()}
    >
      <Icon name={icons.undo_2}/>
    </button>
    <button
      class="ghost icon"
      aria-label="Redo"
      data-tip="Redo"
      disabled={not history.can_redo}
      on.click={changes.redo()}
    >
      <Icon name={icons.redo_2}/>
    </button>
    <ShootMenu/>
  </div>
}
