// The buttons that tap people and music in and out. Rows keep their order, so that a thumb can
// learn where they are. Merging or removing someone moves up the rows below theirs.
import avatar { Avatar }
import icons { Icon }
import ../casting
import ../keys
import ../logging
import ../rules/cast { Kind, Subject, SubjectId, Track, permits }
import ../state
import ../wording { track_name }
import ./logging_button { LoggingButton }
import ./permission { PermissionMenu }
import ./subject_dialog
import ./timeline { TrackIcon }

pub view Board() {
  <section class="panel board">
    <header>
      <h2>"Who’s here"</h2>
      <small class="muted">"Tap them in and out, before or after you roll."</small>
    </header>
    <ul>
      for id, subject in state.shoot.cast key id { <BoardRow id={id} subject={subject}/> }
    </ul>
    if state.shoot.cast.is_empty() {
      <p class="empty">"Add the people in the room, and any music that’s playing."</p>
    }
    <AddForm/>
  </section>
}

view BoardRow(id: SubjectId, subject: Subject) {
  <li>
    <Avatar name={subject.name} class="wide-only"/>
    <button class="plain who" aria-label="Edit {subject.name}" on.click={subject_dialog.open(id)}>
      <strong>{subject.name}</strong>
      <small class="muted">{subject.description}</small>
    </button>
    <PermissionMenu id={id} subject={subject}/>
    <div class="toggles">
      match subject.kind {
        :person => {
          <Toggle track={Track.seen(id)} label="Seen"/>
          <Toggle track={Track.heard(id)} label="Heard"/>
        }
        :music => <Toggle track={Track.heard(id)} label="Playing"/>
      }
    </div>
  </li>
}

view Toggle(track: Track, label: Str) {
  <LoggingButton
    class="toggle"
    class.lacks-permission={not permits(state.shoot.cast, state.shoot.recording.number, track)}
    aria-label={track_name(state.shoot.cast, track)}
    aria-pressed={state.shoot.recording.is_on(track)}
    on.press={logging.toggle(track)}
  >
    <TrackIcon track={track}/>
    <span>{label}</span>
    if keys.key_for(track) is some(key) { <span class="key-hint">{key}</span> }
  </LoggingButton>
}

view AddForm() {
  var name = ""

  fn add(kind: Kind) {
    casting.add(@name, kind)
    @name = ""
  }

  <form on.submit={add(:person)}>
    <input
      aria-label="Name to add"
      placeholder="Name, or leave blank"
      maxlength="60"
      autocomplete="off"
      value={edit @name}
    />
    <button aria-label="Add person"><Icon name={icons.plus}/>"Person"</button>
    <button type="button" aria-label="Add music" on.click={add(:music)}>
      <Icon name={icons.plus}/>"Music"
    </button>
  </form>
}
