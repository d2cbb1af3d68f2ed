// The map from offsets in the visible text to positions in the tree.

// The bytes of a view's text from `start` up to but not including `end`.
pub data Range { start: Int, end: Int }

// Each byte of a run of characters has its own position. All the bytes of an element, which is a
// line break or a stand-in, share one. A boundary is the newline between two blocks.
pub type Kind = characters | element | boundary

// A stretch of the text, and the position of its first byte.
pub data Run { kind: Kind, range: Range, position: Int }

pub fn Run.position_of(self, offset: Int) -> Int {
  if @kind is :characters { @position + (offset - @range.start) } else { @position }
}

// The runs cover the text, in order. Prose with single spaces needs just one for each block.
pub type Runs { all: List<Run> }

pub fn Runs.new() -> Runs { Runs { all: [] } }

// Adds the run that comes next in the text, as part of the last one if it carries on from that.
pub fn Runs.add(edit self, run: Run) {
  if edit @all.last() is some(last) and last.is_continued_by(run) {
    last.range.end = run.range.end
  } else {
    @all.push(run)
  }
}

fn Run.is_continued_by(self, next: Run) -> Bool {
  @kind is :characters and next.kind is :characters and @position_of(@range.end) == next.position
}

// The runs that share a byte with the range.
pub fn Runs.overlapping(self, range: Range) -> [Run] {
  rest = @all[@all.partition_point(run => run.range.end <= range.start)..]
  rest[..rest.partition_point(run => run.range.start < range.end)]
}
