// The map from offsets in the visible text to positions in the tree.

import ./tree { Span }

// The bytes of a view's text from `start` up to but not including `end`.
pub data Range { start: Int, end: Int }

// Each byte of a run of characters has its own position. All the bytes of an element, which is a
// line break or a stand-in, share one. A boundary is the newline between two blocks.
pub type Kind = characters | element | boundary

// A stretch of the text, and the position of its first byte. `extent` is all that it stands for,
// including the whitespace that collapsed into its last space, or into its line break.
pub data Run { kind: Kind, range: Range, position: Int, extent: Span }

pub fn Run.position_of(self, offset: Int) -> Int {
  if @kind is :characters { @position + (offset - @range.start) } else { @position }
}

// The position after the run's last visible one. A boundary has none of its own.
fn Run.end_position(self) -> Int {
  if @kind is :boundary { @position } else { @position_of(@range.end - 1) + 1 }
}

// The runs cover the text, in order. Prose with single spaces needs just one for each block.
pub type Runs { all: List<Run> }

pub fn Runs.new() -> Runs { Runs { all: [] } }

// Adds the run that comes next in the text, as part of the last one if it carries on from that.
pub fn Runs.add(edit self, run: Run) {
  if edit @all.last() is some(last) and last.is_continued_by(run) {
    last.range.end = run.range.end
    last.extent.end = run.extent.end
  } else {
    @all.push(run)
  }
}

fn Run.is_continued_by(self, next: Run) -> Bool {
  @kind is :characters and next.kind is :characters and @position_of(@range.end) == next.position
}

// Has the last run stand for all the positions up to `end` as well.
pub fn Runs.extend_last(edit self, end: Int) { @all[@all.size - 1].extent.end = end }

// The runs that share a byte with the range.
pub fn Runs.overlapping(self, range: Range) -> [Run] {
  rest = @all[@all.partition_point(run => run.range.end <= range.start)..]
  rest[..rest.partition_point(run => run.range.start < range.end)]
}

// The positions from a range's first character through its last. A boundary has none, so the span
// of just a boundary is empty.
pub fn Runs.span_of(self, range: Range) -> Span {
  runs = @overlapping(range)
  start = runs[0].position_of(range.start)
  last = runs.last_where(run => run.kind is not :boundary) else return Span { start, end: start }
  Span { start, end: last.position_of(min(range.end, last.range.end) - 1) + 1 }
}

// All that a range stands for. The whitespace that collapsed into its spaces and line breaks is
// part of that, since it would come into view if they were replaced without it.
pub fn Runs.extent_of(self, range: Range) -> Span {
  runs = @overlapping(range)
  first = runs[0]
  last = runs[runs.size - 1]
  var extent = Span { start: first.extent.start, end: last.extent.end }
  if range.start > first.range.start { extent.start = first.position_of(range.start) }
  if range.end < last.range.end { extent.end = last.position_of(range.end) }
  extent
}

// Whether any of a span's positions can be seen in the text.
pub fn Runs.shows_any(self, span: Span) -> Bool {
  next = @all.get(@all.partition_point(run => run.end_position() <= span.start)) else return false
  max(next.position, span.start) < span.end
}
