// Putting the log right after a shot has been cut.
import widgets/toasts
import ./rules/shot { Mark }
import ./state

// `wrong` is the mark that this one replaces, if any.
pub fn save_mark(shot_number: Int, mark: Mark, wrong: Mark?) {
  state.change(shoot => {
    _ = match wrong {
      some(it) => shoot.replace_mark(shot_number, it, mark)
      none => shoot.add_mark(shot_number, mark)
    }
  })

  if not state.shoot.shots.any(shot => shot.number == shot_number and shot.marks.has(mark)) {
    toasts.show("That mark wasn’t saved, as another tab has changed the shoot.", kind: :error)
  }
}

pub fn remove_mark(shot_number: Int, mark: Mark) {
  state.change(shoot => shoot.remove_mark(shot_number, mark))
}
