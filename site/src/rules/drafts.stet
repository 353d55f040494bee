// When a log or a design is a draft, and the warnings that say so.
import ./hole { Hole }
import ./lengths { Span }
import ./progress { unjudged, unplaced, unsettled }

// A log or a design is a draft while it has one of these. Each reason reads like "1 misread block".
pub data Warning { reasons: List<Text> }

// The warning's sentence, in pieces that each have one reason, so a line can end after any.
pub fn Warning.phrases(self) -> List<Text> {
  last = @reasons.size - 1
  List.filled_by(@reasons.size, i => {
    opening = if i == 0 { "Draft: " } else { "" }
    ending = if i == last { "." } else { "," }
    "{opening}{@reasons[i]}{ending}"
  })
}

pub fn Warning.sentence(self) -> Text { @phrases().join(" ") }

// A log goes from its first marked block to its last, both included, and it takes two to make one.
spec fn is_in_log(hole: Hole, at: Int) -> Bool {
  any upper, _ in hole.blocks {
    any lower, _ in hole.blocks { upper < lower and upper <= at <= lower }
  }
}

// A log is final if each block in it has the depth that's written on it, each gap has a loss, and
// each break has been judged.
pub spec fn is_final(hole: Hole) -> Bool {
  core = hole.core
  core.blocks.all(it => not is_in_log(hole, it.at) or hole.blocks.get(it.at) == it.depth)
    and core.gaps.all(at => not is_in_log(hole, at) or hole.losses.has(at))
    and core.breaks.all(it => {
      not is_in_log(hole, it.at) or not core.needs_judging(it.at) or hole.breaks.has(it.at)
    })
}

// Unnamed rock moves no depth or figure, so it doesn't make a draft.
pub fn log_warnings(hole: Hole) -> List<Warning> {
  claim result.size == Int(not is_final(hole))

  marked = hole.blocks.keys()
  (some(first), some(last)) = (marked.min(), marked.max()) else return []
  if first == last { return [] }
  extent = Span { from: first, to: last + 1 }
  prove every at: Int { extent.has(at) == is_in_log(hole, at) }
  blocks = unsettled(hole).filter(it => extent.has(it.at))
  gaps = unplaced(hole).filter(at => extent.has(at))
  breaks = unjudged(hole).filter(at => extent.has(at))
  prove blocks.is_empty() or hole.core.blocks.has(blocks[0])
  prove gaps.is_empty() or hole.core.gaps.has(gaps[0])
  prove breaks.is_empty() or hole.core.has_break(breaks[0])
  if blocks.is_empty() and gaps.is_empty() and breaks.is_empty() { return [] }

  misread = blocks.count(it => hole.blocks.has(it.at))
  counts = [
    (misread, "misread block"),
    (blocks.size - misread, "skipped block"),
    (gaps.size, "unplaced gap"),
    (breaks.size, "unjudged break"),
  ]
  reasons = counts.filter(it => it.0 > 0).map(((count, kind)) => count.with_noun(kind, "{kind}s"))
  [Warning { reasons }]
}

// A design carries its log's warning, and has one more if core outside the log could hold a better
// zone.
pub fn design_warnings(hole: Hole) -> List<Warning> {
  spec blocks = hole.core.blocks
  spec is_covered = blocks.is_empty()
    or (hole.blocks.has(blocks[0].at) and hole.blocks.has(blocks[blocks.size - 1].at))
  claim result.size == Int(not is_final(hole)) + Int(not is_covered)

  var warnings = log_warnings(hole)
  ends = [hole.core.blocks.first(), hole.core.blocks.last()]
  if ends.any(end => end is some(block) and not hole.blocks.has(block.at)) {
    warnings.push(Warning { reasons: ["the log doesn't cover the whole core"] })
  }

  warnings
}
