// Makes up a hole's core, and lays it in trays as a drilling crew would.
import random { Rng }
import ./core {
  Block, Break, Cause, Core, block_length, gap_length, row_length, starts_row, tray_length,
}
import ./lengths { Span }
import ./rocks { Ground, Rock }

pub type TrayCount = Int where 1 <= it <= 6, "Choose from 1 to 6 trays."

const shortest_piece = 4
const run_lengths = [150, 200, 250, 300]

// What's in the ground, by where it will end up in the trays.
type Geology { rocks: List<Rock>, broken: List<Span> }

type Crew { rng: Rng, geology: Geology, core: Core, depth: Int }
  claim @core.is_well_laid()

// The same seed always gives the same core.
pub fn drill(ground: Ground, trays: TrayCount, seed: Int) -> Core {
  claim result.is_well_laid()

  var rng = random.new(seed)
  geology = Geology {
    rocks: make_beds(edit rng, ground, trays * tray_length),
    broken: List.filled_by(trays, tray => make_broken_zone(edit rng, tray)),
  }

  // Coring starts below the soil.
  depth = 50 * rng.between(16, 60)
  var crew = Crew {
    rng,
    geology,
    depth,
    core: Core { rocks: [], breaks: [], blocks: [], gaps: [] },
  }

  crew.lay_block()
  while crew.next_run_length() is some(length) { crew.drill_run(length) }
  crew.core
}

fn make_beds(edit rng: Rng, ground: Ground, length: Int) -> List<Rock> {
  var rocks = List<Rock>(), order = ground.rocks
  while rocks.size < length {
    rng.shuffle(edit order)
    for rock in order { rocks.grow_by(rng.between(110, 330), rock) }
  }

  rocks
}

fn make_broken_zone(edit rng: Rng, tray: Int) -> Span {
  from = tray * tray_length + rng.between(40, 330)
  Span { from, to: from + rng.between(25, 95) }
}

fn Crew.position(self) -> Size { @core.rocks.size }

fn Crew.room_in_row(self) -> Int { row_length - @position() % row_length }

fn Crew.is_in_broken_rock(self) -> Bool { @geology.broken.any(zone => zone.has(@position())) }

// Goes on to the next row unless this one has room for `length`.
fn Crew.make_room(edit self, length: Int) {
  if @room_in_row() < length { @core.rocks.grow_by(@room_in_row(), none) }
}

// The last run is cut short to fit the trays, with room to spare for its block and its rows' ends.
fn Crew.next_run_length(edit self) -> Int? {
  room = (@geology.broken.size * tray_length - @position() - 25) / 10 * 10
  if room < 50 { return none }
  min(room, try @rng.choice(run_lengths))
}

fn Crew.lay_block(edit self) {
  @make_room(block_length)
  @core.blocks.push(Block { at: @position(), depth: @depth })
  @core.rocks.grow_by(block_length, none)
}

fn Crew.drill_run(edit self, length: Int) {
  var left = length - @lay_piece(:run_end, length), has_lost_core = false

  // A sliver that's left at the end is ground away by the bit, and nobody sees where it went.
  while left >= shortest_piece {
    can_lose_core = not has_lost_core and left > 45 and 12 <= @room_in_row() < row_length
    if can_lose_core and @is_in_broken_rock() and @rng.chance(0.2) {
      @core.rocks.grow_by(gap_length, none)
      has_lost_core = true
      left -= @rng.between(12, 38)
      left -= @lay_piece(:stained, left)
      @core.gaps.push(@core.breaks[@core.breaks.size - 1].at)
    } else {
      cause = @choose_cause()
      left -= @lay_piece(cause, left)
    }
  }

  @depth += length
  @lay_block()
}

fn Crew.choose_cause(edit self) -> Cause {
  if @is_in_broken_rock() {
    if @rng.chance(0.55) { :stained } else if @rng.chance(0.8) { :natural } else { :drilling }
  } else {
    if @rng.chance(0.3) { :natural } else { :drilling }
  }
}

// Lays a piece that's no longer than `most`, and returns its length.
fn Crew.lay_piece(edit self, cause: Cause, most: Int) -> Int {
  require most > 0 and cause != :row_end

  @make_room(shortest_piece)
  at = @position()
  length = @choose_length(min(most, @room_in_row()))
  was_made_to_fit = starts_row(at) and cause != :run_end
  @core.breaks.push(Break { at, cause: if was_made_to_fit { :row_end } else { cause } })
  for rock in @geology.rocks[at..at + length] { @core.rocks.push(rock) }
  length
}

fn Crew.choose_length(edit self, most: Int) -> Int {
  at = @position()
  length = if @is_in_broken_rock() {
    @rng.between(shortest_piece, 10)
  } else {
    next_zone = @geology.broken.first_where(zone => zone.from > at)?.from else (at + most)
    max(shortest_piece, min(@rng.between(16, 52), next_zone - at))
  }

  if most - length < shortest_piece { most } else { length }
}
