// The three things that the technician gives for a design.
import browser
import widgets/shortcuts
import ../logbook
import ../rules/hole { ScreenOnHand }
import ../rules/lengths { max_depth, meters, read_meters }

table Field      | label: Str       | hint: Str {
  water_level    | "Water level"    | "The deepest that it falls, while pumping in the dry season."
  screen_on_hand | "Screen on hand" | "Whole meters, or blank for no limit."
  pump_depth     | "Pump depth"     | "Where you'd like it, or blank for 1 m above the first screen."
}

fn Field.advice(self) -> Text {
  match self {
    :water_level | :pump_depth =>
      "Give a depth from 0 to {max_depth / 100} m, to the centimeter, such as 12.50."
    :screen_on_hand => "Give whole meters from 1 to 99, or leave it blank."
  }
}

fn read_screen(typed: Str) -> ScreenOnHand? {
  length = try read_meters(typed)
  if length % 100 == 0 { ScreenOnHand.of(length / 100) } else { none }
}

expect read_screen("1") == 1 and read_screen(" 99 m") == 99 and read_screen("3.00") == 3
expect read_screen(each("0", "2.5", "100", "-3", "lots")) is none

// Returns false if the entry is refused.
fn enter(field: Field, typed: Str) -> Bool {
  var hole = logbook.hole
  match field {
    :water_level if typed.is_blank() => hole.set_water_level(none)
    :water_level => hole.set_water_level(read_meters(typed) else return false)
    :screen_on_hand if typed.is_blank() => hole.set_screen_on_hand(none)
    :screen_on_hand => hole.set_screen_on_hand(read_screen(typed) else return false)
    :pump_depth if typed.is_blank() => hole.set_pump_depth(none)
    :pump_depth => hole.set_pump_depth(read_meters(typed) else return false)
  }

  logbook.set_hole(hole)
  true
}

pub view Entries() {
  <div class="entries">
    <Entry field={:water_level} saved={logbook.hole.water_level.map(it => meters(it)) else ""}/>
    <Entry field={:screen_on_hand} saved={logbook.hole.screen_on_hand.map(it => "{it}") else ""}/>
    <Entry field={:pump_depth} saved={logbook.hole.pump_depth.map(it => meters(it)) else ""}/>
  </div>
}

// Writes in the field that an event came from.
fn set_text(handle: EventHandle, text: Str) {
  if browser.event_of(handle)?.target?.as<HTMLInputElement>() is some(input) { input.value = text }
}

// The browser has one undo for all the fields, so from its menu or from another field it could
// rewrite an entry that was taken long ago.
fn refuse_browser_undo(handle: EventHandle) {
  edit_event = browser.event_of(handle)?.as<InputEvent>() else return
  if edit_event.input_type.starts_with("history") { edit_event.prevent_default() }
}

// After a refusal, the field goes back to what's saved.
view Entry(field: Field, saved: Text) {
  var refused: Text? = none

  // What's being typed is taken back first, all at once. After that, the keys are the buttons.
  fn undo_or_redo(event: KeyEvent, shown: Str) {
    match shortcuts.keys_of(event) {
      some("mod+z") => if shown == saved { logbook.undo() } else { set_text(event.handle, saved) }
      some("mod+shift+z") => if shown == saved { logbook.redo() }
      else => return
    }

    event.prevent_default()
  }

  task forget_refusal {
    restart on saved

    @refused = none
  }

  <div>
    <label>
      {field.label}
      <span class="input">
        <input
          aria-label={field.label}
          inputmode="decimal"
          autocomplete="off"
          value={saved}
          on.keydown={undo_or_redo(event, value)}
          on.beforeinput={if value == saved { refuse_browser_undo(event.handle) }}
          on.change={@refused = if enter(field, value) { none } else { value }}
        />
        <span>"m"</span>
      </span>
      <small>{field.hint}</small>
    </label>
    if @refused is some(typed) {
      <p class="alert danger" role="alert">"“{typed}” wasn't taken. {field.advice()}"</p>
    }
  </div>
}
