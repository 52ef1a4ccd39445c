// Putting the log right after a shot has been cut.
import widgets/dialog
import widgets/toasts
import ./rules/shot { Mark, Second }
import ./state

// `wrong` is the mark that this one replaces, if any.
pub fn save_mark(shot_number: Int, mark: Mark, wrong: Mark?) {
  state.change("Correct shot {shot_number}", shoot => {
    _ = match wrong {
      some(it) => shoot.replace_mark(shot_number, it, mark)
      none => shoot.add_mark(shot_number, mark)
    }
  })

  if not state.shoot.shots.any(shot => shot.number == shot_number and shot.marks.has(mark)) {
    toasts.show("That mark wasn’t saved, as another tab has changed the shoot.", kind: :error)
  }
}

pub fn remove_mark(shot_number: Int, mark: Mark) {
  state.change(
    "Delete a mark from shot {shot_number}",
    shoot => shoot.remove_mark(shot_number, mark),
  )
}

pub fn save_shot(shot_number: Int, title: Str, end: Second) {
  state.change("Edit shot {shot_number}", shoot => {
    shoot.name_shot(shot_number, title.trim())
    shoot.shorten_shot(shot_number, end)
  })
}

pub action delete_shot(shot_number: Int) {
  skip if running

  detail = "Its marks and stars go with it."
  if await dialog.confirm(
    "Delete shot {shot_number}?",
    detail: detail,
    accept: "Delete",
    is_destructive: true,
  ) {
    state.change("Delete shot {shot_number}", shoot => shoot.delete_shot(shot_number))
  }
}
