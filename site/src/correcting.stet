// Putting a shot's log right, or saying that it is. Each function takes the shot as it was shown
// when the change was chosen.
import unicode
import widgets/dialog
import ./changes
import ./rules/cast { Cast }
import ./rules/premise { Premise, camera_of, subjects_on }
import ./rules/shot { Mark, Second, Shot, UnwatchedSpan }
import ./rules/smpte { Timecode }
import ./state
import ./wording { span_text }

// `wrong` is the mark that this one replaces, if any. Its subject was chosen from `cast`.
pub fn save_mark(shot: Shot, cast: Cast, mark: Mark, wrong: Mark?) {
  premises = subjects_on(mark.track, cast) + [Premise.shot(shot)]
  changes.make("Correct shot {shot.number}", premises, shoot => {
    is_saved = match wrong {
      some(it) => shoot.replace_mark(shot.number, it, mark)
      none => shoot.add_mark(shot.number, mark)
    }

    if not is_saved {
      panic("the dialog offers only marks that fit this shot and cast")
    }
  })
}

pub fn remove_mark(shot: Shot, mark: Mark) {
  changes.make(
    "Delete a mark from shot {shot.number}",
    [:shot(shot)],
    shoot => shoot.remove_mark(shot.number, mark),
  )
}

// `timecode` was read at the rate that this tab shows.
pub fn save_shot(shot: Shot, title: Str, end: Second, clip: Str, timecode: Timecode?) {
  changes.make("Edit shot {shot.number}", [:shot(shot), :rate(state.shoot.rate)], shoot => {
    shoot.name_shot(shot.number, title.trim())
    shoot.locate_shot(shot.number, unicode.trim(clip), timecode)
    shoot.shorten_shot(shot.number, end)
  })
}

pub fn confirm(shot: Shot, span: UnwatchedSpan) {
  changes.make(
    "Confirm {span_text(span.from, span.to)} of shot {shot.number}",
    [if state.is_finished(shot.number) { Premise.shot(shot) } else { camera_of(state.shoot) }],
    shoot => shoot.confirm(shot.number, span),
  )
}

pub action delete_shot(shot: Shot) {
  skip if running

  detail = "Its marks and stars go with it."
  if await dialog.confirm(
    "Delete shot {shot.number}?",
    detail: detail,
    accept: "Delete",
    is_destructive: true,
  ) {
    changes.make(
      "Delete shot {shot.number}",
      [:shot(shot)],
      shoot => shoot.delete_shot(shot.number),
    )
  }
}
