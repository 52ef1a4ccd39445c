// Every file that the page downloads. documents.stet says what's in each.
import browser
import ./documents { backup_text, edit_list, stretch_sheet }
import ./figures
import ./rules/file_names { FileName, file_name }
import ./state
import ./timing

pub type Document = sheet | reel | backup | unreadable(Text)

pub fn download(document: Document) {
  state.catch_up()
  (title, now) = (state.shoot.title, timing.now())
  (name, text) = match document {
    :sheet => (
      file_name(title, " stretches.csv"),
      stretch_sheet(state.shoot.cast, state.shoot.rate, figures.reviews),
    )
    :reel => {
      // Catching up may have blocked the last frame. The dialog now says so.
      if not figures.has_reel() { return }
      (file_name(title, " cleared.edl"), edit_list(state.shoot, figures.reel()))
    }
    :backup => (file_name(title, " backup.json"), backup_text(state.shoot, now, timing.presence))
    :unreadable(stored) => ("Unreadable save.txt", stored)
  }

  save_file(name, text)
}

pub fn save_file(name: FileName, text: Str) { Files.download(File([text], name)) }
