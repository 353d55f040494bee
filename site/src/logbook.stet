// The hole that's being logged, and what follows from its marks.
import extra/undo as undoing
import ./rules/answers { logged_up_to }
import ./rules/depth_log { log_of }
import ./rules/drilling { drill }
import ./rules/hole { Hole }
import ./rules/rocks { Ground }

pub var hole = example()
pub live ground = Ground.basement
pub live log = log_of(@hole)

var history = undoing.History<Hole>.new(max_steps: 200)

pub live can_undo = @history.can_undo()
pub live can_redo = @history.can_redo()

// The first visit has a hole whose last two runs are left to do, so there's a log to see at once.
fn example() -> Hole {
  core = drill(:basement, 3, 22)
  logged_up_to(core, core.blocks[4].at + 1)
}

pub fn set_hole(take changed: Hole) {
  if changed == @hole { return }
  @history.record(@hole)
  @hole = changed
}

pub fn undo() { @history.undo(edit @hole) }

pub fn redo() { @history.redo(edit @hole) }
