// What the technician has in front of her: a tray, a tool, and a place to use it on.
import widgets/toasts
import ./logbook
import ./rules/core { tray_of, tray_span }
import ./rules/lengths { Span }
import ./rules/tools { Target, Tool, apply, break_near, target_of }
import ./tray/drag

pub var tray = 0
pub var tool: Tool = :cause(:natural)

// The position that's being pointed at.
pub var pointer: Size? = none

// A place that the page is drawing attention to.
pub var spotlight: Span? = none

// What the page is asking about the block or the loss at a position.
pub type Question = depth(Size) | length(Size)

pub var question: Question? = none

pub live target = if drag.sweep is some(sweep) {
  target_of(logbook.hole, @tool, sweep)
} else {
  Target {}
}

task clear_for_another_hole {
  restart on logbook.open_id

  open_tray(0)
  (@spotlight, @question) = (none, none)
  @tool = if logbook.hole.blocks.is_empty() { :block } else { :cause(:natural) }
}

pub fn pick_up(next: Tool) {
  drag.drop()
  @tool = next
}

pub fn open_tray(next: Int) {
  drag.drop()
  look_away()
  @tray = next
}

pub fn show(span: Span) {
  drag.drop()
  point_at(span.middle())
  @spotlight = span
  Window.scroll_into_view("tray")
  Window.scroll_into_view("spotlight")
}

pub fn point_at(at: Size) { (@tray, @pointer) = (tray_of(at), at) }

pub fn enter_tray() { point_at(tray_span(@tray).from) }

pub fn look_away() { @pointer = none }

pub fn drop_spotlight() { @spotlight = none }

pub fn drop_question() { @question = none }

pub fn use_tool() {
  at = @pointer else return
  if @target == Target {} {
    toasts.show(why_nothing_at(at))
    return
  }

  match @tool {
    :block => @question = :depth(@target.blocks[0])
    :loss => place_loss(@target.losses[0])
    else => mark_target()
  }
}

fn place_loss(at: Size) {
  column = logbook.log.column
  match column.run_index(at) {
    none => toasts.show("First mark the blocks on each side. They tell how much core is missing.")
    some(_) if logbook.hole.losses.has(at) => @question = :length(at)
    some(run) if column.runs[run].lost() == 0 =>
      toasts.show("Nothing is missing from run {run + 1}.")
    some(_) => mark_target()
  }
}

fn mark_target() {
  var hole = logbook.hole
  apply(edit hole, @tool, @target)
  logbook.set_hole(hole)
}

fn why_nothing_at(at: Size) -> Text {
  match (@tool, break_near(logbook.hole.core, at)?.cause) {
    (:cause(_), some(:row_end)) =>
      "The core was broken here to fit the row, so it never counts as a fracture."
    (:cause(_), some(:run_end)) =>
      "The drill snapped the core here between runs, so it never counts as a fracture."
    (:cause(_), _) => "There's no break there. Click where two pieces meet."
    (:block, _) => "Click one of the wooden blocks."
    (:loss, _) => "Core can only be missing between two pieces. Click a gap or a break."
    (:rock(_), _) => "There's no rock there."
    (:eraser, _) => "There's no mark there."
  }
}
