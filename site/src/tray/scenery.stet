// The tray and what the drillers put in it, without anyone's marks.
import ../rules/core { Block, Core, block_length, row_length, rows_per_tray }
import ../rules/lengths { Span, meters }
import ./layout { core_height, margin, place, row_width, units_per_cm, y_of }
import ./shapes { Piece }

pub view EmptyTray() {
  <rect class="wood" width={layout.width} height={layout.height} rx="12" fill="url(#wood)"/>
  for cm in 0..=row_length by 10 {
    <text class="ruler" x={margin + cm * units_per_cm} y="17">
      if cm == row_length { "100 cm" } else { "{cm}" }
    </text>
  }
  for row in 0..rows_per_tray {
    <rect
      class="channel"
      x={margin - 4}
      y={y_of(row * row_length) - 3}
      width={row_width + 8}
      height={core_height + 6}
      rx="4"
    />
  }
}

// Everything that lies in some whole rows. Each `drawing` on the page has its own number, which
// keeps its ids apart from the others'.
pub view Contents(core: Core, rows: Span, drawing: Int = 0) {
  live pieces = shapes.pieces(core, rows)

  for piece in @pieces { <CorePiece piece={piece} drawing={drawing}/> }
  for block in core.blocks.filter(it => rows.has(it.at)) key block.at {
    <WoodenBlock block={block}/>
  }
  for at in core.gaps.filter(it => rows.has(it)) {
    rock = core.rocks[at] else continue
    <path class="chips" transform={place(at)} fill="url(#texture-{Int(rock)})" d={chips}/>
  }
}

// A few chips are all that came up from a gap.
const chips =
  "M-46 52l3-11 10 2 3 10zM-28 55l2-9 9 3-1 7zM-36 37l6-8 7 6-5 7zM-41 24l5-3 2 6zM-25 20l5 1-3 5z"

view CorePiece(piece: Piece, drawing: Int) {
  <g class="piece" transform={place(piece.at)}>
    <clipPath id="piece-{drawing}-{piece.at}"><path d={piece.outline}/></clipPath>
    <g clip-path="url(#piece-{drawing}-{piece.at})">
      for i, part in piece.parts key i {
        <path d={part.outline} fill="url(#texture-{Int(part.rock)})"/>
      }
      for i, face in piece.faces key i {
        if face.cause == :stained {
          <path class="halo wide" d={face.line}/>
          <path class="halo" d={face.line}/>
        }
        <path class="face {face.cause.name}" d={face.line}/>
      }
      <path d={piece.outline} fill="url(#roundness)"/>
    </g>
  </g>
}

view WoodenBlock(block: Block) {
  live width = block_length * units_per_cm

  <g class="block" transform={place(block.at)}>
    <rect x="4" y="0" width={@width - 8} height={core_height} rx="3"/>
    <text x={@width / 2} y="36">{meters(block.depth)}</text>
  </g>
}
