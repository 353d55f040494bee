// The technician's marks, which are drawn over the tray.
import ../inks
import ../rules/column { Column }
import ../rules/core { Cause, gap_length, stretches }
import ../rules/hole { Hole }
import ../rules/lengths { Span, meters }
import ../rules/rocks { Rock }
import ./layout { by_row, core_height, place, units_per_cm, y_of }

pub view Marks(hole: Hole, column: Column, rows: Span) {
  for (stretch, rock) in stretches(hole.rocks, rows) key stretch.from {
    for part in by_row(stretch, rows) key part.from { <Ribbon span={part} rock={rock}/> }
  }
  for found in hole.core.breaks.filter(it => rows.has(it.at)) key found.at {
    cause = if found.cause == :row_end {
      Cause.row_end
    } else {
      hole.breaks.get(found.at) else continue
    }
    <g class="break {cause.name}" transform="{place(found.at)} translate(0 -12)">
      <Pin cause={cause}/>
    </g>
  }
  for at in hole.blocks.keys().filter(it => rows.has(it)).sorted() {
    <DepthTag at={at} depth={hole.blocks[at]}/>
  }
  for at in hole.losses.keys().filter(it => rows.has(it)).sorted() {
    <LossTag at={at} length={column.missing_at(at)} is_in_gap={hole.core.gaps.has(at)}/>
  }
  for row in by_row(rows, rows) key row.from { <RowDepths hole={hole} column={column} row={row}/> }
}

view Ribbon(span: Span, rock: Rock) {
  live width = span.length() * units_per_cm

  <g class="ribbon" transform="{place(span.from)} translate(0 {core_height + 5})">
    <rect width={@width} height="16" rx="2" fill={inks.of_rock(rock)}/>
    if @width > 9 * rock.label.size { <text x="6" y="13">{rock.label}</text> }
  </g>
}

view DepthTag(at: Size, depth: Int) {
  <g class="depth-tag" transform="{place(at)} translate(0 {core_height})">
    <rect x="1" width="68" height="21" rx="4"/>
    <text x="35" y="16">"{meters(depth)} m"</text>
  </g>
}

view LossTag(at: Size, length: Size, is_in_gap: Bool) {
  live middle = if is_in_gap { -gap_length * units_per_cm / 2 } else { 0 }

  <g class="loss-tag" transform="{place(at)} translate({@middle} {core_height})">
    <path d="M0 -9L7 0H29V21H-29V0H-7Z" fill={inks.lost}/>
    <text y="16">"{length} cm"</text>
  </g>
}

// Each cause has its own shape as well as its own color. The pin's middle is at the origin.
pub view Pin(cause: Cause) {
  match cause {
    :natural => <path class="pin" fill={inks.natural_pin} d="M-9 -8H9L0 9Z"/>
    :stained => <path class="pin" fill={inks.stained_pin} d="M0 -10L5.8 -1.5A7 7 0 1 1 -5.8 -1.5Z"/>
    :drilling | :run_end => <path
      class="pin"
      fill={inks.drill_pin}
      d="M-7 -7H7V7H-7ZM-3 -3L3 3M3 -3L-3 3"
    />
    :row_end => <path class="return" d="M0 -5V3H12M8 -1L12 3L8 7"/>
  }
}

// The depths at which a row's core begins and ends, in the margins on each side of it.
view RowDepths(hole: Hole, column: Column, row: Span) {
  live rock = stretches(hole.core.rocks, row)
  live y = y_of(row.from) + 35

  if @rock.first() is some((first, _)) and column.depth_of(first.from) is some(top) {
    <text class="row-depth" x="29" y={@y}>{meters(top)}</text>
  }
  if @rock.last() is some((last, _)) and column.depth_of(last.to - 1) is some(bottom) {
    <text class="row-depth" x={layout.width - 29} y={@y}>{meters(bottom + 1)}</text>
  }
}
