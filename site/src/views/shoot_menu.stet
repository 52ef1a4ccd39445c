// The menu for the shoot as a whole, with its dialogs and notices.
import icons { Icon }
import widgets/dialog
import widgets/menus
import ../changes
import ../keys
import ../navigation
import ../rules/shoot { Shoot }
import ../rules/smpte { Rate }
import ../state
import ../wording { rate_text }
import ./backup_button { BackupButton, BackupOffer }
import ./files_dialog { FilesDialog }

type Task = renaming(title: Text) | starting | exporting

var task_open: Task? = none

fn close() { @task_open = none }

fn ask_to_start() {
  state.catch_up()
  @task_open = :starting
}

pub view ShootMenu() {
  <menus.Menu class="ghost icon" aria-label="Shoot menu">
    view label() { <Icon name={icons.ellipsis}/> }
    <menus.MenuItem on.click={@task_open = :renaming(state.shoot.title)}>
      "Rename this shoot…"
    </menus.MenuItem>
    <menus.MenuItem on.click={ask_to_start()}>"Start a new shoot…"</menus.MenuItem>
    <menus.MenuItem on.click={@task_open = :exporting}>"Export and back up…"</menus.MenuItem>
    <hr/>
    <div role="group" aria-label="Frame rate">
      <p class="group-title" aria-hidden="true">"Frame rate"</p>
      for rate in Rate.all {
        <menus.RadioItem checked={rate == state.shoot.rate} on.click={change_rate(rate)}>
          "{rate.label}"
        </menus.RadioItem>
      }
    </div>
    <hr/>
    <menus.MenuItem on.click={keys.show_help(true)}>"How it works"</menus.MenuItem>
  </menus.Menu>
  match @task_open {
    some(:renaming(title)) => <TitleDialog
      heading="Rename this shoot"
      initial={title}
      accept="Save"
      on.accept={rename(title, value)}
    ></TitleDialog>
    some(:starting) => <TitleDialog
      heading="Start a new shoot"
      initial=""
      accept="Start"
      on.accept={start(value)}
    >
      <p class="muted">"This replaces “{state.shoot.title}”, with its shots and releases."</p>
      <BackupOffer/>
    </TitleDialog>
    some(:exporting) => <FilesDialog on.close={close()}/>
    none => {}
  }
}

pub view ShootNotices() {
  if state.has_failed_to_save {
    <div class="alert danger row" role="alert">
      <p>"This browser isn’t saving the log. Download a backup before you close the page."</p>
      <BackupButton/>
    </div>
  } else if state.is_unreadable {
    <p class="alert danger" role="alert">
      "The shoot that was saved in this browser couldn’t be read, so this is the sample."
    </p>
  } else if state.shoot.is_sample {
    <p class="sample">
      <span>
        "This is a sample. "
        <span class="wide-only">
          "Roll and tap people in, or mark Walter as signed and watch shot 2 clear."
        </span>
      </span>
      <button class="link" on.click={ask_to_start()}>"Start your own shoot"</button>
    </p>
  }
}

fn rename(old_title: Str, title: Str) {
  changes.make("Rename the shoot", [:title(old_title)], shoot => {
    shoot.title = title
    shoot.is_sample = false
  })
}

action change_rate(rate: Rate) {
  skip if running

  if rate == state.shoot.rate { return }
  title = copy state.shoot.title
  if await dialog.confirm(
    "Change the frame rate to {rate_text(rate)}?",
    detail: "That removes every shot’s timecode, and ends the sync. Clip names stay.",
    accept: "Change",
    is_destructive: true,
  ) {
    changes.make("Change the frame rate", [:title(title)], shoot => shoot.set_rate(rate))
  }
}

fn start(title: Str) {
  if changes.make("Start a new shoot", [:title(state.shoot.title)], shoot => shoot = Shoot(title)) {
    navigation.start_over()
  }
}

view TitleDialog(heading: Str, initial: Str, accept: Str, children: view(), on.accept: Text) {
  var title: Text = initial

  fn submit() {
    on.accept(if @title.is_blank() { "Untitled shoot" } else { @title.trim() })
    close()
  }

  <dialog.Dialog aria-label={heading} on.close={close()}>
    <form on.submit={submit()}>
      <h2>{heading}</h2>
      <label>"Title" <input maxlength="80" autocomplete="off" value={edit @title}/></label>
      children()
      <footer>
        <button type="button" on.click={close()}>"Cancel"</button>
        <button class="primary">{accept}</button>
      </footer>
    </form>
  </dialog.Dialog>
}
