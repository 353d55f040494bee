// The core as the drillers left it in its trays, before anyone has logged it.
//
// A position counts centimeters along the rows, as though every row of every tray were laid end to
// end. So position 730 is 30 cm into the third row of the second tray.
import json { Json }
import ./lengths { Depth, Span }
import ./rocks { Rock }

pub const row_length = 100
pub const rows_per_tray = 5
pub const tray_length = row_length * rows_per_tray
pub const block_length = 7

// The crew leaves this much space wherever they felt core wash away, however much it was.
pub const gap_length = 6

// Why the core came apart. A stained break is a natural one that water has left rust on.
pub table Cause | label: Str {
  natural       | "Natural fracture"
  stained       | "Stained fracture"
  drilling      | "Drill break"
  run_end       | "Snapped off by the drill between runs"
  row_end       | "Broken to fit the row"
}

// Every piece of core begins with a break, which has the position of its first centimeter.
pub data Break { at: Size, cause: Cause }

// A wooden block that ends a drilling run, with the depth that the drill had reached.
pub data Block { at: Size, depth: Depth }

pub fn Block.span(self) -> Span { Span { from: @at, to: @at + block_length } }

// `rocks` has what lies at each position, which is none for a block or an empty place. `gaps` has
// the breaks before which the drillers left a space, because core is missing there.
pub data Core { rocks: List<Rock?>, breaks: List<Break>, blocks: List<Block>, gaps: List<Size> }

pub Core is Json

pub fn gap_before(at: Int) -> Span { Span { from: at - gap_length, to: at } }

// A break has no length, so this is what's outlined to show one.
pub fn break_span(at: Size) -> Span {
  Span { from: if starts_row(at) { at } else { at - 2 }, to: at + 2 }
}

pub fn describe_position(at: Int) -> Text {
  "Tray {tray_of(at) + 1}, row {at / row_length % rows_per_tray + 1}, {at % row_length} cm"
}

pub fn starts_row(at: Int) -> Bool { at % row_length == 0 }

pub fn tray_of(at: Int) -> Int { at / tray_length }

pub fn tray_span(tray: Int) -> Span {
  Span { from: tray * tray_length, to: (tray + 1) * tray_length }
}

pub fn Core.tray_count(self) -> Int { @rocks.size.ceil_div(tray_length) }

pub fn Core.has_rock(self, at: Int) -> Bool {
  claim result == (@rocks.get(at) is some(some(_)))

  0 <= at < @rocks.size and @rocks[at] is not none
}

// The length of rock between two positions, without the blocks and the empty places.
pub fn Core.recovered(self, from: Size, to: Size) -> Size {
  claim result == range_list(from, to).count(at => @has_rock(at))

  var length = 0
  for at in from..to {
    if @has_rock(at) { length += 1 }
  }

  length
}

pub fn Core.break_at(self, at: Int) -> Break? { @breaks.first_where(it => it.at == at) }

pub fn Core.has_break(self, at: Int) -> Bool { @breaks.any(it => it.at == at) }

pub fn Core.has_block(self, at: Int) -> Bool { @blocks.any(it => it.at == at) }

// Whether everything lies within the trays, and is listed just once, from the top down. A block
// begins where there's no rock, a break begins a piece, and a gap ends at a break.
pub fn Core.is_well_laid(self) -> Bool {
  @blocks.all(it => it.at + block_length <= @rocks.size and not @has_rock(it.at))
    and @breaks.all(it => @has_rock(it.at) and (it.cause != :row_end or starts_row(it.at)))
    and @gaps.all(at => @has_break(at))
    and every i in 1..@blocks.size { @blocks[i - 1].at < @blocks[i].at }
    and every i in 1..@breaks.size { @breaks[i - 1].at < @breaks[i].at }
    and every i in 1..@gaps.size { @gaps[i - 1] < @gaps[i] }
}

// Whether there's a break here whose cause someone has to judge. There's nothing to judge where the
// core was broken to fit a row, or was snapped off between two runs.
pub fn Core.needs_judging(self, at: Int) -> Bool {
  found = @break_at(at) else return false
  not starts_row(at) and found.cause != :run_end
}

// The unbroken piece that lies at a position.
pub fn Core.piece_at(self, at: Int) -> Span? {
  if not @has_rock(at) { return none }
  from = (try @breaks.last_where(it => it.at <= at)).at
  next = @breaks.first_where(it => it.at > at)?.at else @rocks.size
  var to = at
  while to < next and @has_rock(to) { to += 1 }
  Span { from, to }
}

// Divides a span into its unbroken stretches of one rock, and leaves out the places that have none.
pub fn stretches(rocks: [Rock?], span: Span) -> List<(Span, Rock)> {
  var found = List<(Span, Rock)>()
  for at in span.from..min(span.to, rocks.size) {
    rock = rocks[at] else continue
    if at > span.from and rocks[at - 1] == rock {
      found[found.size - 1].0.to += 1
    } else {
      found.push((Span { from: at, to: at + 1 }, rock))
    }
  }

  found
}

// The stretches of one rock whose positions pass a test.
pub fn Core.stretches_where(self, is_wanted: fn(Size) -> Bool) -> List<(Span, Rock)> {
  wanted = List.filled_by(@rocks.size, at => if is_wanted(at) { @rocks[at] } else { none })
  stretches(wanted, Span { from: 0, to: wanted.size })
}
