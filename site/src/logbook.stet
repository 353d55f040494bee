// The boreholes, which are saved in the browser, and what follows from the marks on the open one.
import json { Json }
import page
import storage
import extra/undo as undoing
import widgets/toasts
import ./rules/answers { logged_up_to }
import ./rules/depth_log { log_of }
import ./rules/design { design_of }
import ./rules/drafts
import ./rules/drilling { TrayCount, drill }
import ./rules/hole { Hole }
import ./rules/progress
import ./rules/rocks { Ground }

// The core is saved along with the marks, so a change to the generator can't spoil anyone's work.
pub data Borehole { name: Text, ground: Ground, hole: Hole }

Borehole is Json

live saved = storage.records<Borehole>("boreholes", on.outside_change: @history.clear())
live last_opened = storage.slot<Text>("last-opened", "")
live other_tabs = storage.watch("boreholes/", on.outside_change: @has_another_tab_saved = true)

var has_another_tab_saved = false

// After a refused read, this tab's copy may lack what another has saved.
live is_out_of_date = @saved.is_unavailable and @has_another_tab_saved

// The example stands in while nothing is saved, and is saved like any other once it's changed. All
// tabs give it the same id, unless it would then be saved over a hole that couldn't be read.
live example_id = if @saved.is_unavailable or @saved.unreadable.has("example") {
  @spare_id
} else {
  "example"
}

var spare_id = page.uuid()

var chosen_id = @last_opened.value
var history = undoing.History<Hole>.new(max_steps: 200)

live boreholes = if @saved.all.is_empty() {
  Map.of([@example_id], id => (id, example()))
} else {
  @saved.all
}

pub live is_loading = @saved.is_loading
pub live was_read_refused = @saved.is_unavailable
pub live unreadable_count = @saved.unreadable.size
pub live listing = @boreholes.keys().map(id => (@boreholes[id].name, id)).sorted()
pub live open_id = if @boreholes.has(@chosen_id) { @chosen_id } else { @listing[0].1 }
pub live name = @boreholes[@open_id].name
pub live ground = @boreholes[@open_id].ground
pub live hole = @boreholes[@open_id].hole
pub live log = log_of(@hole)
pub live chores = progress.chores_of(@hole)
pub live log_warnings = drafts.log_warnings(@hole)
pub live design = design_of(@hole, @log)
pub live design_warnings = drafts.design_warnings(@hole)
pub live can_undo = @history.can_undo()
pub live can_redo = @history.can_redo()

// Only its last two runs are left to do, so the first visit has a log to see at once.
fn example() -> Borehole {
  core = drill(:basement, 3, 22)
  Borehole {
    name: "Example: school borehole",
    ground: :basement,
    hole: logged_up_to(core, core.blocks[4].at + 1),
  }
}

// A hole that was opened by default counts as chosen, so no other can take its place, whether
// another tab adds one or this one is renamed before a reload.
task keep_open_hole {
  run while not @is_loading
  restart on @open_id

  if @chosen_id != @open_id { open(@open_id) }
}

pub fn open(id: Str) {
  if id != @open_id { @history.clear() }
  @chosen_id = id

  // The unsaved example may only be standing in for a hole that a reload will bring back.
  if @saved.all.has(id) { @last_opened.set(id) }
}

// Every save comes through here, and none replaces a hole that couldn't be read.
fn store(id: Str, take borehole: Borehole) {
  is_new = not @saved.all.has(id)
  if not is_new and @is_out_of_date {
    @history.clear()
    toasts.show("That wasn't saved, since another tab may have changed this hole. Reload first.")
    return
  }

  @saved.set(id, borehole)
  if is_new { open(id) }

  // Once it's used, the spare id could itself become that of an unreadable hole.
  if id == @spare_id { @spare_id = page.uuid() }
}

pub fn add(title: Str, kind: Ground, trays: TrayCount) {
  // The example would otherwise vanish as the first hole is saved.
  if @saved.all.is_empty() { save(@hole) }
  core = drill(kind, trays, Random.below(1 << 32))
  store(page.uuid(), Borehole { name: title, ground: kind, hole: Hole(core) })
}

pub fn rename(id: Str, title: Str) {
  renamed = Borehole { ..(@boreholes.get(id) else return), name: title }
  store(id, renamed)
}

pub fn delete(id: Str) {
  // While she was being asked, another tab may have saved under this id, even the example's.
  if @is_out_of_date or @saved.unreadable.has(id) {
    toasts.show("The hole wasn't deleted, since another tab may have changed it. Reload first.")
    return
  }

  @saved.remove(id)
  @history.clear()
}

fn save(take changed: Hole) {
  store(@open_id, Borehole { ..@boreholes[@open_id], hole: changed })
}

pub fn set_hole(take changed: Hole) {
  if changed == @hole { return }
  @history.record(@hole)
  save(changed)
}

pub fn undo() {
  var changed = @hole
  if @history.undo(edit changed) { save(changed) }
}

pub fn redo() {
  var changed = @hole
  if @history.redo(edit changed) { save(changed) }
}
