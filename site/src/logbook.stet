// The hole that's being logged, and what follows from its marks.
import ./rules/answers { logged_up_to }
import ./rules/core { tray_length }
import ./rules/depth_log { log_of }
import ./rules/drilling { drill }
import ./rules/hole { Hole }
import ./rules/rocks { Ground }

pub var hole = example()
pub live ground = Ground.basement
pub live log = log_of(@hole)

// The first visit has a hole whose last tray is left to do, so there's a log to see at once.
fn example() -> Hole { logged_up_to(drill(:basement, 3, 22), 2 * tray_length) }

pub fn set_hole(take changed: Hole) { @hole = changed }
