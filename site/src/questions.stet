// The dialogs that ask for a block's depth and for a loss's length.
import widgets/dialog { Dialog }
import ./bench
import ./logbook
import ./rules/core { Block }
import ./rules/hole { Clash, Loss }
import ./rules/lengths { Depth, depth_advice, meters, read_meters }

// Another tab can take away the run that a question is about.
live asked_run = if bench.question is some(:length(at)) {
  logbook.log.column.run_index(at)
} else {
  none
}

task drop_stale_question {
  run while bench.question is some(:length(_)) and @asked_run is none

  bench.drop_question()
}

pub view Questions() {
  match bench.question {
    some(:depth(at)) => <DepthQuestion key={at} at={at}/>
    some(:length(at)) => if @asked_run is some(run) { <LengthQuestion key={at} at={at} run={run}/> }
    none => {}
  }
}

fn explain(clash: Clash, at: Size) -> Text {
  (other, room) = (clash.other, max(1, clash.core))
  between = "There's {meters(clash.core)} m of core between this block and the one at {meters(other.depth)} m"
  (bound, nearest, fault) = if other.at < at {
    ("at least", other.depth + room, "deep")
  } else {
    ("at most", other.depth - room, "shallow")
  }

  if Depth.of(nearest) is none {
    return "{between}, so that one is too {fault}. Correct it first."
  }

  "{between}, so its depth is {bound} {meters(nearest)} m."
}

view DepthQuestion(at: Size) {
  live written = logbook.hole.core.blocks.first_where(it => it.at == at)?.depth else 0
  var typed = meters(logbook.hole.blocks.get(at) else @written)
  var problem = ""

  fn save() {
    depth = read_meters(@typed) else {
      @problem = depth_advice
      return
    }

    var hole = logbook.hole
    hole.mark_block(Block { at, depth }) catch clash {
      @problem = explain(clash, at)
      return
    }

    logbook.set_hole(hole)
    bench.drop_question()
  }

  <Asking title="Depth block" problem={@problem} on.save={save()}>
    <p>"The drillers wrote {meters(@written)} on this block."</p>
    <label>
      "Depth in meters"
      <input
        inputmode="decimal"
        autocomplete="off"
        autofocus
        value={edit @typed}
        on.input={@problem = ""}
      />
    </label>
  </Asking>
}

view LengthQuestion(at: Size, run: Size) {
  live most = logbook.log.column.runs[run].room_for_loss(logbook.hole, at)
  var typed = if logbook.hole.losses.get(at) is some(:measured(length)) { "{length}" } else { "" }
  var problem = ""

  fn save() {
    loss = read_loss(@typed, @most) else {
      @problem = "Give a whole number of centimeters up to {@most}, or leave it empty."
      return
    }

    var hole = logbook.hole
    hole.mark_loss(at, loss)
    logbook.set_hole(hole)
    bench.drop_question()
  }

  <Asking title="Missing core" problem={@problem} on.save={save()}>
    <p>
      "Run {run + 1} has {@most} cm to account for. "
      "Leave this empty to share that evenly with its other unmeasured losses."
    </p>
    <label>
      "Length in centimeters"
      <input
        inputmode="numeric"
        autocomplete="off"
        autofocus
        value={edit @typed}
        on.input={@problem = ""}
      />
    </label>
  </Asking>
}

fn read_loss(typed: Str, most: Size) -> Loss? {
  if typed.is_blank() { return :share }
  length = try typed.trim().to_int()
  if 0 <= length <= most { :measured(length) } else { none }
}

view Asking(title: Str, problem: Str, children: view(), on.save) {
  <Dialog class="small-dialog" aria-label={title} on.close={bench.drop_question()}>
    <form on.submit={on.save()}>
      <h2>{title}</h2>
      children()
      if not problem.is_empty() { <p class="alert danger" role="alert">{problem}</p> }
      <footer>
        <button type="button" on.click={bench.drop_question()}>"Cancel"</button>
        <button class="primary">"Save"</button>
      </footer>
    </form>
  </Dialog>
}
