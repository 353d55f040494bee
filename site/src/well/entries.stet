// The three things that the technician gives for a design.
import ../logbook
import ../rules/hole { Hole, ScreenOnHand }
import ../rules/lengths { Depth, depth_advice, meters, read_meters }
import ./field { SavedField }

pub view Entries() {
  <div class="entries">
    <Entry
      label="Water level"
      hint="The deepest that it falls, while pumping in the dry season."
      format={depth}
      saved={logbook.hole.water_level}
      set={Hole.set_water_level}
    />
    <Entry
      label="Screen on hand"
      hint="Whole meters, or blank for no limit."
      format={whole_meters}
      saved={logbook.hole.screen_on_hand}
      set={Hole.set_screen_on_hand}
    />
    <Entry
      label="Pump depth"
      hint="Where you'd like it, or blank for 1 m above the first screen."
      format={depth}
      saved={logbook.hole.pump_depth}
      set={Hole.set_pump_depth}
    />
  </div>
}

// How an entry is typed and shown, and what to say when it's refused.
data Format<T> { read: fn(Str) -> T?, write: fn(T) -> Text, advice: Text }

const depth = Format<Depth> { read: read_meters, write: meters, advice: depth_advice }

const whole_meters = Format<ScreenOnHand> {
  read: read_screen,
  write: write_screen,
  advice: "Give whole meters from 1 to 99, or leave it blank.",
}

fn read_screen(typed: Str) -> ScreenOnHand? {
  length = try read_meters(typed)
  if length % 100 == 0 { ScreenOnHand.of(length / 100) } else { none }
}

fn write_screen(lengths: ScreenOnHand) -> Text { "{lengths}" }

expect read_screen("1") == 1 and read_screen(" 99 m") == 99 and read_screen("3.00") == 3
expect read_screen(each("0", "2.5", "100", "-3", "lots")) is none

// A blank clears the entry. Anything else that can't be read is refused, with a message.
view Entry<T: Copy + Equal + Owned>(
  label: Str,
  hint: Str,
  format: Format<T>,
  saved: T?,
  set: fn(edit Hole, T?),
) {
  var refused: Text? = none

  fn enter(typed: Str) {
    entry = format.read(typed)
    if entry is none and not typed.is_blank() {
      @refused = typed
      return
    }

    var hole = logbook.hole
    set(edit hole, entry)
    logbook.set_hole(hole)
    @refused = none
  }

  task forget_refusal {
    restart on saved

    @refused = none
  }

  <div>
    <label>
      {label}
      <span class="input">
        <SavedField
          label={label}
          saved={saved.map(it => format.write(it)) else ""}
          on.enter={enter(value)}
        />
        <span>"m"</span>
      </span>
      <small>{hint}</small>
    </label>
    if @refused is some(typed) {
      <p class="alert danger" role="alert">"“{typed}” wasn't taken. {format.advice}"</p>
    }
  </div>
}
