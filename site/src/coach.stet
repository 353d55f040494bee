// Help with finishing a hole: where to go next, and which marks to look at again.
import icons { Icon }
import widgets/dialog { Dialog }
import ./bench
import ./logbook
import ./rules/core { describe_position }
import ./rules/lengths { Span }
import ./rules/mistakes { mistakes_in }
import ./rules/tools { Tool }

// The next place to log, and a tool of the right kind. Which rock or cause it is stays her call.
fn next_chore() -> (Span, Tool)? {
  (chores, tool) = (logbook.chores, bench.tool)
  if chores.blocks.first() is some(place) { return (place, :block) }
  if chores.rock.first() is some(place) {
    return (place, if tool is :rock(_) { tool } else { :rock(logbook.ground.rocks[0]) })
  }

  if chores.breaks.first() is some(place) {
    return (place, if tool is :cause(_) { tool } else { :cause(:natural) })
  }

  (try chores.gaps.first(), :loss)
}

fn go_to_next_chore() {
  (place, tool) = next_chore() else return
  bench.pick_up(tool)
  bench.show(place)
}

pub view Coach() {
  var is_checking = false
  live is_done = logbook.chores.are_done()

  <div class="actions">
    <button class="ghost small" on.click={@is_checking = true}>"Check my marks"</button>
    <button class="primary small" disabled={@is_done} on.click={go_to_next_chore()}>
      if @is_done { "All logged" } else { "Next to log" <Icon name={icons.arrow_right}/> }
    </button>
  </div>
  if @is_checking {
    <Check is_done={@is_done} on.close={@is_checking = false}/>
  }
}

view Check(is_done: Bool, on.close) {
  live mistakes = mistakes_in(logbook.hole)

  fn look_at(place: Span) {
    bench.show(place)
    on.close()
  }

  <Dialog class="small-dialog" aria-label="A second opinion" on.close={on.close()}>
    <div class="stack">
      <h2>"A second opinion"</h2>
      <p>
        match (@mistakes.size, is_done) {
          (0, true) => "The whole hole is logged, and every mark agrees with the core."
          (0, false) => "Every mark so far agrees with the core, and there's more to log."
          (count, _) => "Have another look at {count.with_noun("place", "places")}."
        }
      </p>
      for i, mistake in @mistakes key i {
        <button class="mistake" on.click={look_at(mistake.place)}>
          <span>{mistake.advice}</span>
          <small>{describe_position(mistake.place.middle())}</small>
        </button>
      }
      <button class="primary" on.click={on.close()}>"Close"</button>
    </div>
  </Dialog>
}
