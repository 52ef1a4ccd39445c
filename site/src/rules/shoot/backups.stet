// Which shoots can be backed up, and what a backup becomes when it's opened.
part of shoot

// A shoot's backup will open if its next shot has no head start, and no mark or tap is waiting for
// whoever is next given its id. Every function that makes a shoot claims this, and every method
// keeps it. It's no claim on the type, since a browser that has saved a damaged shoot must still
// open it.
pub spec fn Shoot.can_be_backed_up(self) -> Bool { can_be_backed_up(@cast, @shots, @recording) }

// This takes just these fields, since a claim on every method can't read the `pub` ones.
spec fn can_be_backed_up(cast: Cast, shots: [Shot], recording: Recording) -> Bool {
  not recording.has_head_start() and every id: SubjectId {
    if shows(shots, recording, id) { cast.has(id) }
  }
}

// The test that's run on a file. Only one that was edited by hand fails it.
pub fn Shoot.is_damaged(self) -> Bool {
  claim result == not @can_be_backed_up()

  not @shots.all(shot => shot.features_only(@cast))
    or not @recording.shot().features_only(@cast)
    or @recording.has_head_start()
}

pub fn Shoot.without_sync(self) -> Shoot {
  claim result == Shoot { ..self, sync: none } and result.can_be_backed_up() == @can_be_backed_up()

  Shoot { ..self, sync: none }
}

// What this backup becomes when it's opened in place of a shoot that has this cast.
pub fn Shoot.opened_over(self, replaced: Cast) -> Shoot {
  claim result == Shoot { ..self, cast: result.cast, sync: none }
  claim identical(result.shots, @shots) and identical(result.recording, @recording)
  claim every id: SubjectId { result.cast.has(id) == @cast.has(id) }
  claim every id, was in @cast {
    result.cast[id].name == was.name
      and if every _, current in replaced { not is_same_subject(was, current) } {
        result.cast[id] == @with_identity(id, was)
      }
  }

  // The harm: footage that someone has refused, in either shoot, is usable afterward.
  claim every id, was in @cast {
    respects(result.cast[id], was, @shots.map(it => it.number)) and every _, current in replaced {
      if is_same_subject(was, current) {
        respects(result.cast[id], current, @shots.map(it => it.number))
      }
    }
  }

  // The harm: a refusal is forgotten, so that the next backup can lift it. Only a backup that has
  // them as No release does that.
  claim every id, was in @cast {
    still_refuses(result.cast[id], was) and every _, current in replaced {
      if is_same_subject(was, current) and was.permission != :not_asked {
        still_refuses(result.cast[id], current)
      }
    }
  }

  (numbers, others) = (@shots.map(it => it.number), replaced.values())
  parted = parted_identities(@cast, others)
  var shoot = Shoot { ..self, sync: none }
  for id, subject in @cast {
    matches = others.filter(current => is_same_subject(subject, current))
    shoot.cast[id] = with_refusals(@with_identity(id, subject), matches, numbers, parted)
  }

  shoot
}

pub proof fn opened_backup_can_be_backed_up(backup: Shoot, replaced: Cast) {
  require backup.can_be_backed_up()
  claim backup.opened_over(replaced).can_be_backed_up()
}
