import icons { Icon }
import ./boreholes { BoreholeMenu }
import ./exports { ExportMenu }
import ./help { Help }
import ./logbook

pub view Header() {
  var shows_help = false

  <header>
    <h1><Icon name={icons.droplets} class="primary"/>"Rock Core Logger"</h1>
    <BoreholeMenu/>
    <div class="actions">
      <button
        class="ghost icon"
        aria-label="Undo"
        data-tip="Undo"
        disabled={not logbook.can_undo}
        on.click={logbook.undo()}
      >
        <Icon name={icons.undo_2}/>
      </button>
      <button
        class="ghost icon"
        aria-label="Redo"
        data-tip="Redo"
        disabled={not logbook.can_redo}
        on.click={logbook.redo()}
      >
        <Icon name={icons.redo_2}/>
      </button>
      <ExportMenu/>
      <button class="ghost" aria-label="Guide" on.click={@shows_help = true}>
        <Icon name={icons.book_open}/><span class="wide-only">"Guide"</span>
      </button>
    </div>
    if @shows_help { <Help on.close={@shows_help = false}/> }
  </header>
}
