import widgets/dialog
import widgets/shortcuts
import widgets/tabs
import widgets/toasts
import widgets/tooltips
import ./bench
import ./chart/panel { LogPanel }
import ./coach { Coach }
import ./findings { Findings }
import ./header { Header }
import ./keys
import ./logbook
import ./questions { Questions }
import ./toolbar { Toolbar }
import ./tray/lens { Lens }
import ./tray/textures { Textures }
import ./tray/tray { Tray }

view Page() {
  var listener = shortcuts.Listener()

  <div
    class="app"
    on.keydown={if @listener.press(event, keys.commands) is some(id) { keys.run(id) }}
  >
    if not logbook.is_loading { <Workspace/> }
    <dialog.ConfirmDialog/>
    <toasts.ToastList/>
    <tooltips.Tooltips/>
  </div>
}

view Workspace() {
  <Header/>
  if logbook.was_read_refused {
    <p class="alert warning">
      "The saved holes couldn't be read, so some may be missing. Reload to try again."
    </p>
  }
  if logbook.unreadable_count > 0 {
    <p class="alert warning">
      "{logbook.unreadable_count.with_noun("saved hole", "saved holes")} couldn't be read by this page."
    </p>
  }
  <main><Bench/><LogPanel/><Findings/></main>
  <Textures rocks={logbook.ground.rocks}/>
  <Questions/>
}

view Bench() {
  live trays: List<Int> = List.filled_by(logbook.hole.core.tray_count(), i => i)

  <section class="bench" aria-label="Bench">
    <Toolbar/>
    <div class="tray-bar">
      <tabs.Tabs
        id="trays"
        aria-label="Trays"
        items={@trays}
        selected={bench.tray}
        on.select={bench.open_tray(value)}
      >
        view label(index) { "Tray {index + 1}" }
      </tabs.Tabs>
      <Coach/>
    </div>
    <tabs.Panel id="trays"><Tray/></tabs.Panel>
    <Lens/>
  </section>
}
