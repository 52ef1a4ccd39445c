import icons { Icon }
import widgets/dialog
import widgets/tabs
import widgets/toasts
import widgets/tooltips
import ./changes
import ./downloads
import ./keys
import ./navigation { Screen }
import ./state
import ./timing { Device, ThisDevice }
import ./views/ask { AskScreen }
import ./views/help { HelpDialog }
import ./views/log { LogScreen }
import ./views/releases { ReleasesScreen }
import ./views/shoot_menu { ShootNotices }
import ./views/shots { ShotsScreen }
import ./views/subject_dialog { SubjectDialog }
import ./views/toolbar { Toolbar }
import ./waking { Display, ThisDisplay }

with Device = ThisDevice {}, Display = ThisDisplay {}

// Nothing is timed by the device's date alone, since that can be set back.
claim never uses Device.date except [timing.now]
claim never uses Clock.now except [timing.now]

// Every change to the shoot is a step of Undo, or comes from one.
claim never uses state.save except [changes.make_at, changes.restore]

// A file that leaves the page mustn't lack a withdrawal that another tab has saved.
claim before Files.download(_) { state.catch_up called }

// Every file has a name that's short enough to be written.
claim never uses Files.download except [downloads.save_file]

view Page() {
  <div class="app" on.keydown={keys.press(event)}>
    <header class="top">
      <hgroup>
        <p class="wordmark"><img src="/icon.svg" alt=""/>"Who Is in Shot"</p>
        <h1>{state.shoot.title}</h1>
      </hgroup>
      <ScreenTabs/>
      <Toolbar/>
    </header>
    <main>
      <ShootNotices/>
      <tabs.Panel id="screens">
        match navigation.screen {
          :log => <LogScreen/>
          :shots => <ShotsScreen/>
          :ask => <AskScreen/>
          :releases => <ReleasesScreen/>
        }
      </tabs.Panel>
    </main>
    if keys.is_showing_help { <HelpDialog/> }
    <SubjectDialog/>
    <dialog.ConfirmDialog/>
    <toasts.ToastList/>
    <tooltips.Tooltips/>
  </div>
}

view ScreenTabs() {
  <tabs.Tabs
    id="screens"
    class="screens"
    aria-label="Screens"
    items={Screen.all}
    selected={navigation.screen}
    on.select={navigation.go_to(value)}
  >
    view label(screen) {
      <Icon name={icon_for(screen)}/>
      "{screen.title}"
    }
  </tabs.Tabs>
}

table icon_for(screen: Screen) -> icons.Drawing {
  :log      => icons.video
  :shots    => icons.film
  :ask      => icons.list_ordered
  :releases => icons.signature
}
