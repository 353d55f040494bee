// The keyboard, with which a whole hole can be logged.
import widgets/shortcuts { Command }
import ./bench
import ./logbook
import ./rules/core { row_length }
import ./rules/tools { Tool, stops }
import ./toolbar { label_of }
import ./tray/drag

pub type Action = pick_up(Tool) | undo | redo | cancel

pub live commands = tool_commands() + [
  Command { id: Action.undo, label: "Undo", keys: "mod+z" },
  Command { id: Action.redo, label: "Redo", keys: "mod+shift+z" },
  Command { id: Action.cancel, label: "Cancel a drag", keys: "escape" },
]

// What a key is bound to, for a field that has to hear it before the page does.
pub fn action_of(event: KeyEvent) -> Action? {
  pressed = try shortcuts.keys_of(event)
  @commands.first_where(it => it.keys == pressed)?.id
}

fn tool_commands() -> List<Command<Action>> {
  var keyed: List<(Tool, Text)> = [(:block, "b")]
  for i, rock in logbook.ground.rocks { keyed.push((:rock(rock), "{i + 1}")) }
  keyed.append([(:cause(:natural), "n"), (:cause(:stained), "s"), (:cause(:drilling), "d")])
  keyed.append([(:loss, "l"), (:eraser, "e")])
  keyed.map(((tool, keys)) => Command { id: Action.pick_up(tool), label: label_of(tool), keys })
}

pub fn run(chosen: Action) {
  match chosen {
    :pick_up(tool) => bench.pick_up(tool)
    :undo => logbook.undo()
    :redo => logbook.redo()
    :cancel => drag.drop()
  }
}

// The arrows go from one thing that the tool can mark to the next. With Shift, they drag.
pub fn press_on_tray(event: KeyEvent) {
  drag.use_keys()
  if event.ctrl or event.meta or event.alt { return }
  match event.key {
    "ArrowLeft" => step(-1, event.shift)
    "ArrowRight" => step(1, event.shift)
    "ArrowUp" => step(-row_length, event.shift)
    "ArrowDown" => step(row_length, event.shift)
    "Enter" | " " => {
      drag.begin_or_go_on()
      drag.end()
    }
    else => return
  }

  event.prevent_default()
}

fn step(distance: Int, drags: Bool) {
  from = bench.pointer else return bench.enter_tray()
  if drags { drag.begin_or_go_on() } else { drag.drop() }
  places = stops(logbook.hole.core, bench.tool)
  to: Int = match distance {
    1 if not drags => places.first_where(it => it > from) else from
    -1 if not drags => places.last_where(it => it < from) else from
    else => from + distance
  }

  if 0 <= to < logbook.hole.core.rocks.size { bench.point_at(to) }
}
