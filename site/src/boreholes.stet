// Choosing, drilling, renaming and deleting boreholes.
import icons { Icon }
import widgets/dialog { Dialog }
import widgets/menus { Menu, MenuItem, RadioItem }
import ./logbook
import ./rules/drilling { TrayCount }
import ./rules/rocks { Ground }

action delete(id: Text, name: Text) {
  skip if running

  detail = "Its core and its marks can't be brought back."
  if await dialog.confirm(
    "Delete “{name}”?",
    detail: detail,
    accept: "Delete",
    is_destructive: true,
  ) {
    logbook.delete(id)
  }
}

pub view BoreholeMenu() {
  var is_drilling = false
  var renaming: Text? = none

  <Menu class="borehole" aria-label="Boreholes">
    view label() {
      <span>{logbook.name}</span><Icon name={icons.chevron_down}/>
    }
    for (name, id) in logbook.listing key id {
      <RadioItem checked={id == logbook.open_id} on.click={logbook.open(id)}>{name}</RadioItem>
    }
    <hr/>
    <MenuItem on.click={@renaming = logbook.open_id}>"Rename…"</MenuItem>
    <MenuItem on.click={delete(logbook.open_id, logbook.name)}>"Delete…"</MenuItem>
  </Menu>
  <button class="ghost" aria-label="New hole" on.click={@is_drilling = true}>
    <Icon name={icons.plus}/><span class="wide-only">"New hole"</span>
  </button>
  if @is_drilling { <NewHole on.close={@is_drilling = false}/> }
  if @renaming is some(id) { <Rename id={id} on.close={@renaming = none}/> }
}

fn unused_name() -> Text {
  var number = 1
  while logbook.listing.any(((name, _)) => name == "Borehole {number}") { number += 1 }
  "Borehole {number}"
}

view NewHole(on.close) {
  var name = unused_name()
  var ground = Ground.basin
  var trays: TrayCount = 2

  fn drill() {
    logbook.add(@name.trim(), @ground, @trays)
    on.close()
  }

  <Dialog class="small-dialog" aria-label="Drill a new hole" on.close={on.close()}>
    <form on.submit={drill()}>
      <h2>"Drill a new hole"</h2>
      <NameField name={edit @name}/>
      <label>
        "Ground"
        <select value={edit @ground}>
          for choice in Ground.all { <option value={choice.name}>{choice.label}</option> }
        </select>
        <small>{@ground.rocks.map(rock => rock.label).join(", ")}</small>
      </label>
      <label>
        "Number of trays"
        <input type="number" min="1" max="6" required value={edit @trays}/>
        <small>"Each holds nearly 5 m of core."</small>
      </label>
      <footer>
        <button type="button" on.click={on.close()}>"Cancel"</button>
        <button class="primary" disabled={@name.is_blank()}>"Drill it"</button>
      </footer>
    </form>
  </Dialog>
}

view Rename(id: Str, on.close) {
  var name = logbook.name

  fn rename() {
    logbook.rename(id, @name.trim())
    on.close()
  }

  <Dialog class="small-dialog" aria-label="Rename this hole" on.close={on.close()}>
    <form on.submit={rename()}>
      <h2>"Rename this hole"</h2>
      <NameField name={edit @name}/>
      <footer>
        <button type="button" on.click={on.close()}>"Cancel"</button>
        <button class="primary" disabled={@name.is_blank()}>"Rename"</button>
      </footer>
    </form>
  </Dialog>
}

// A longer name wouldn't fit across the top of the log.
view NameField(edit name: Text) {
  <label>"Name" <input maxlength="36" autocomplete="off" autofocus value={edit @name}/></label>
}
