// Bringing a shoot that an older version of the page saved up to what this one relies on.
part of shoot

// A browser may have saved a damaged backup before those were refused. Once it's mended, its own
// backups will open.
pub fn Shoot.mended(self) -> Shoot {
  claim result.can_be_backed_up()
  claim if @can_be_backed_up() { result == self }

  if not @recording.has_head_start() { return @with_strangers_added() }
  Shoot { ..self, recording: @recording.restarted() }.with_strangers_added()
}

// Whoever the marks are for joins the cast, so that the marks go to nobody else.
fn Shoot.with_strangers_added(self) -> Shoot {
  proved require not @recording.has_head_start()
  claim result.can_be_backed_up() and identical(result.recording, @recording)
  claim if @can_be_backed_up() { result == self }

  var shoot = copy self
  logged = @logged_subjects()
  for i, id in logged {
    invariant every j in 0..i { shoot.cast.has(logged[j]) }
    invariant if @can_be_backed_up() { identical(shoot, self) }

    if shoot.cast.has(id) { continue }
    shoot.next_id = max(shoot.next_id, id + 1)
    shoot.cast[id] = Subject { name: distinct_name(shoot.cast, "Someone unknown", :person) }
  }

  shoot
}

fn Shoot.logged_subjects(self) -> List<SubjectId> {
  claim every id: SubjectId { result.has(id) == shows(@shots, @recording, id) }

  var ids = List<SubjectId>()
  for i, shot in @shots {
    invariant every id: SubjectId {
      ids.has(id) == any j in 0..i { @shots[j].features(id) }
    }

    ids += shot.subjects()
  }

  next = @recording.shot()
  prove every mark in next.marks { @recording.has_logged(mark.track, mark.from) }
  ids + next.subjects()
}

// Gives an identity to whoever was saved before there were any. It isn't random, so that every tab
// and device that has the same shoot agrees on it.
pub fn Shoot.identified(self) -> Shoot {
  claim result.can_be_backed_up() == @can_be_backed_up()
  claim result == Shoot { ..self, cast: result.cast }
  claim every id: SubjectId { result.cast.has(id) == @cast.has(id) }
  claim every id, was in @cast { result.cast[id] == @with_identity(id, was) }

  var shoot = copy self
  for id, subject in @cast { shoot.cast[id] = @with_identity(id, subject) }
  shoot
}

fn Shoot.with_identity(self, id: SubjectId, subject: Subject) -> Subject {
  claim result == Subject { ..subject, identities: result.identities }

  if not subject.identities.is_empty() { return subject }
  Subject { ..subject, identities: ["{@title}/{id}/{subject.name}"] }
}
