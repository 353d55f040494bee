import widgets/tabs
import ./rules/core { tray_span }
import ./rules/drilling { drill }
import ./rules/rocks { Ground }
import ./tray/layout
import ./tray/scenery { Contents, EmptyTray }
import ./tray/textures { Textures }

var sample = drill(:basement, 3, 22)
var tray = 0

view Page() {
  <main>
    <h1>"Rock Core Logger"</h1>
    <Textures rocks={Ground.basement.rocks}/>
    <tabs.Tabs
      id="trays"
      aria-label="Trays"
      items={List.filled_by(@sample.tray_count(), i => i)}
      selected={@tray}
      on.select={@tray = value}
    >
      view label(index) { "Tray {index + 1}" }
    </tabs.Tabs>
    <tabs.Panel id="trays">
      <svg viewBox="0 0 {layout.width} {layout.height}" role="img" aria-label="Core tray">
        <EmptyTray/>
        <Contents core={@sample} rows={tray_span(@tray)}/>
      </svg>
    </tabs.Panel>
  </main>
}
