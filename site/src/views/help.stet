// How to use the page, and its keys.
import widgets/dialog
import widgets/shortcuts
import ../keys

pub view HelpDialog() {
  <dialog.Dialog aria-label="How it works" on.close={keys.show_help(false)}>
    <div class="stack">
      <h2 tabindex="-1" autofocus>"How it works"</h2>
      <ol>
        <li>
          <strong>"Log. "</strong>
          "Tap Roll with the camera. Tap people and music in and out, and star the good moments."
        </li>
        <li>
          <strong>"Record releases. "</strong>
          "The badge beside a name says what they allow. Change it whenever they do."
        </li>
        <li>
          <strong>"Ask. "</strong>
          "Before you leave, see whose signature would free the most starred footage."
        </li>
      </ol>
      <p>
        "A stretch is cleared only if everyone who’s seen or heard in it has allowed that, and its music is approved. The page knows only what you log, and keeps it in this browser."
      </p>
      <p>
        "If a shot rolls for over ten seconds with this page off the screen, that time is blocked as not watched, until you confirm that it’s rightly logged."
      </p>
      <p>
        "To give the editor timecodes, choose the frame rate in the ⋯ menu. Then type a timecode on Log, and tap Sync as the camera reaches it. Export and back up has a reel of what’s cleared."
      </p>
      <details class="wide-only">
        <summary>"Keys on this screen"</summary>
        <shortcuts.Sheet commands={keys.commands}/>
      </details>
      <footer><button class="primary" on.click={keys.show_help(false)}>"Close"</button></footer>
    </div>
  </dialog.Dialog>
}
