// The three things that the technician gives for a design.
import widgets/shortcuts
import ../logbook
import ../rules/hole { ScreenOnHand }
import ../rules/lengths { max_depth, meters, read_meters }

table Field      | label: Str       | hint: Str {
  water_level    | "Water level"    | "The deepest that it falls, while pumping in the dry season."
  screen_on_hand | "Screen on hand" | "Whole meters, or blank for no limit."
  pump_depth     | "Pump depth"     | "Where you'd like it, or blank for 1 m above the first screen."
}

fn Field.advice(self) -> Text {
  match self {
    :water_level | :pump_depth =>
      "Give a depth from 0 to {max_depth / 100} m, to the centimeter, such as 12.50."
    :screen_on_hand => "Give whole meters from 1 to 99, or leave it blank."
  }
}

fn read_screen(typed: Str) -> ScreenOnHand? {
  length = try read_meters(typed)
  if length % 100 == 0 { ScreenOnHand.of(length / 100) } else { none }
}

expect read_screen("1") == 1 and read_screen(" 99 m") == 99 and read_screen("3.00") == 3
expect read_screen(each("0", "2.5", "100", "-3", "lots")) is none

// Returns false if the entry is refused.
fn enter(field: Field, typed: Str) -> Bool {
  var hole = logbook.hole
  match field {
    :water_level if typed.is_blank() => hole.set_water_level(none)
    :water_level => hole.set_water_level(read_meters(typed) else return false)
    :screen_on_hand if typed.is_blank() => hole.set_screen_on_hand(none)
    :screen_on_hand => hole.set_screen_on_hand(read_screen(typed) else return false)
    :pump_depth if typed.is_blank() => hole.set_pump_depth(none)
    :pump_depth => hole.set_pump_depth(read_meters(typed) else return false)
  }

  logbook.set_hole(hole)
  true
}

pub view Entries() {
  <div class="entries">
    <Entry field={:water_level} saved={logbook.hole.water_level.map(it => meters(it)) else ""}/>
    <Entry field={:screen_on_hand} saved={logbook.hole.screen_on_hand.map(it => "{it}") else ""}/>
    <Entry field={:pump_depth} saved={logbook.hole.pump_depth.map(it => meters(it)) else ""}/>
  </div>
}

// After a refusal, the field goes back to what's saved.
view Entry(field: Field, saved: Text) {
  var refused: Text? = none
  var is_typing = false

  // A field keeps these keys for its own text, which is no use once its entry has been taken.
  fn undo_or_redo(event: KeyEvent) {
    if @is_typing { return }
    match shortcuts.keys_of(event) {
      some("mod+z") => logbook.undo()
      some("mod+shift+z") => logbook.redo()
      else => return
    }

    event.prevent_default()
  }

  task forget_refusal {
    restart on saved

    @refused = none
  }

  <div on.input={@is_typing = true} on.change={@is_typing = false} on.keydown={undo_or_redo(event)}>
    <label>
      {field.label}
      <span class="input">
        <input
          aria-label={field.label}
          inputmode="decimal"
          autocomplete="off"
          value={saved}
          on.change={@refused = if enter(field, value) { none } else { value }}
        />
        <span>"m"</span>
      </span>
      <small>{field.hint}</small>
    </label>
    if @refused is some(typed) {
      <p class="alert danger" role="alert">"“{typed}” wasn't taken. {field.advice()}"</p>
    }
  </div>
}
