// The spans that are to be wrapped, and a sweep that knows which of them cover each position.

import ./runs { Range, Runs }
import ./tree { Span }

// Marks are kept in the order that they nest in, outermost first.
pub data Mark { span: Span, tag_index: Int }

pub fn marks_for(ranges: [Range], runs: Runs) -> List<Mark> {
  nesting_order(ranges).map(index => Mark { span: runs.span_of(ranges[index]), tag_index: index })
}

// The ranges' indexes, outermost first. Their spans can't decide this, since a span leaves out a
// boundary at either end of its range.
fn nesting_order(ranges: [Range]) -> List<Int> {
  var order = List<Int>.filled_by(ranges.size, index => index)
  order.sort_by(index => (ranges[index].start, -ranges[index].end))
  order
}

// `started` counts the marks that begin at or before the position, and `covering` has the indexes
// of those that haven't ended, in order.
pub type Sweep { pub readonly position: Int, pub readonly covering: List<Int>, started: Int }

pub fn Sweep.new(marks: [Mark]) -> Sweep {
  var sweep = Sweep { position: 0, covering: [], started: 0 }
  sweep.advance(0, marks)
  sweep
}

pub fn Sweep.advance(edit self, count: Int, marks: [Mark]) {
  position = @position + count
  while marks.get(@started) is some(mark) and mark.span.start <= position {
    @covering.push(@started)
    @started += 1
  }

  @covering.retain(index => marks[index].span.end > position)
  @position = position
}

// How many of the next `limit` positions come before a mark begins or ends.
pub fn Sweep.steady_count(self, limit: Int, marks: [Mark]) -> Int {
  var end = @position + limit
  if marks.get(@started) is some(next) { end = min(end, next.span.start) }
  for index in @covering { end = min(end, marks[index].span.end) }
  end - @position
}
