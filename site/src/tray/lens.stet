// A hand lens. It shows the place that's being pointed at, with its depth. Otherwise it shows an
// example of what the tool in hand is for.
import ../bench
import ../logbook
import ../rules/core { Core, describe_position, gap_before, row_length, stretches }
import ../rules/lengths { Span, meters }
import ../rules/tools { Tool, break_near }
import ./layout { x_of, y_of }
import ./scenery { Contents }

table advice(tool: Tool) -> Str {
  :block           => "A block ends each drilling run. Click one, and enter the depth that's written on it."
  :rock(_)         => "Click a piece to name it, or drag along the core. A drag can go on into the rows below."
  :cause(:natural) => "A natural fracture slants, and is smooth, dull and open. Click one, or drag across several."
  :cause(:stained) => "Rust on a natural fracture shows that water has moved in it. Click one, or drag across several."
  :cause(_)        => "A drill break is square, ragged and fresh, and never counts. Click one, or drag across several."
  :loss            => "Click a gap to put the run's missing core there. Click it again to give it a length."
  :eraser          => "Click a mark to remove it, or drag to clear everything along the way."
}

fn example_of(core: Core, tool: Tool) -> Int? {
  match tool {
    :block | :eraser => core.blocks.first()?.at
    :rock(rock) => {
      spans =
        stretches(core.rocks, Span { from: 0, to: core.rocks.size }).filter(it => it.1 == rock)
      (longest, _) = try spans.max_by(it => it.0.length())
      longest.middle()
    }
    :cause(cause) =>
      core.breaks.first_where(it => it.cause == cause and not core.gaps.has(it.at))?.at
    :loss => core.gaps.first()
  }
}

pub view Lens() {
  live at = bench.pointer else example_of(logbook.hole.core, bench.tool) else 0
  live left = (x_of(@at) - 100).clamp(layout.margin - 6, layout.width - layout.margin - 194)

  <div class="lens">
    <svg viewBox="{@left} {y_of(@at) - 9} 200 76" aria-hidden="true">
      <Contents core={logbook.hole.core} rows={row_span(@at)} drawing={1}/>
    </svg>
    <div>
      <div class="reading" aria-live="polite">
        if bench.pointer is some(pointed) {
          <strong>{headline(pointed)}</strong>
          <small>{whereabouts(pointed)}</small>
        } else {
          <strong>"Each row holds a meter of core, and reads like a line of a book."</strong>
          <small>"Point at the core to see its depth."</small>
        }
      </div>
      <p>{advice(bench.tool)}</p>
    </div>
  </div>
}

fn row_span(at: Int) -> Span {
  from = at - at % row_length
  Span { from, to: from + row_length }
}

fn whereabouts(at: Size) -> Text {
  place = describe_position(at)
  if logbook.log.column.run_index(at) is some(run) { "{place} · Run {run + 1}" } else { place }
}

fn headline(at: Size) -> Text {
  hole = logbook.hole
  if hole.core.blocks.first_where(it => it.span().has(at)) is some(block) {
    depth = hole.blocks.get(block.at) else return "Block, not marked yet"
    return "Block at {meters(depth)} m"
  }

  if hole.core.gaps.any(gap => gap_before(gap).has(at)) { return "A gap, where core is missing" }
  if not hole.core.has_rock(at) { return "Empty tray" }
  var parts: List<Text> = [
    logbook.log.column.depth_of(at).map(depth => "{meters(depth)} m") else "No depth yet",
    hole.rocks[at]?.label else "Not named yet",
  ]

  if break_near(hole.core, at) is some(found) {
    cause = if hole.core.needs_judging(found.at) { hole.breaks.get(found.at) } else { found.cause }
    parts.push(cause?.label else "Break, not judged yet")
  }

  parts.join(" · ")
}
