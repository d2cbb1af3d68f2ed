// The map from offsets in the visible text to positions in the tree.

import ./tree { Span }

// The bytes of a view's text from `start` up to but not including `end`.
pub data Range { start: Int, end: Int }

// Each byte of a run of characters has its own position. All the bytes of an element, which is a
// line break or a stand-in, share one. A boundary is the newline between two blocks.
pub type Kind = characters | element | boundary

// A stretch of the text, and the position of its first byte. `extent` is all that it stands for,
// including the whitespace that collapsed into its last space, or into its line break.
pub data Run { kind: Kind, range: Range, position: Int, extent: Span }

pub fn Run.position_of(self, offset: Int) -> Int {
  if @kind is :characters { @position + (offset - @range.start) } else { @position }
}

// The position after the run's last visible one. A boundary has none of its own.
fn Run.end_position(self) -> Int {
  if @kind is :boundary { @position } else { @position_of(@range.end - 1) + 1 }
}

// Where one byte of the text came from.
pub spec data Source { kind: Kind, position: Int }

pub spec fn Run.source_of(self, offset: Int) -> Source {
  Source {
    kind: @kind,
    position: @position + if @kind is :characters { offset - @range.start } else { 0 },
  }
}

// A run has some bytes, and its extent takes in all of their positions.
pub spec fn Run.is_sound(self) -> Bool {
  0 <= @range.start < @range.end
    and @extent.start <= @position <= @extent.end
    and (@kind is :boundary or @source_of(@range.end - 1).position < @extent.end)
}

// The runs cover the text, in order. Prose with single spaces needs just one for each block.
// They stand for `sources`, which has an entry for each byte, and which only proofs see.
pub type Runs { all: List<Run>, pub readonly sources: ProofOnly<List<Source>> }
  claim @sources.size == if @all.size == 0 { 0 } else { @all[@all.size - 1].range.end }
  claim every at, run in @all {
    run.is_sound()
      and run.range.end <= @sources.size
      and run.range.start == if at == 0 { 0 } else { @all[at - 1].range.end }
  }
  claim every later, run in @all {
    every earlier in 0..later {
      @all[earlier].range.end <= run.range.start and @all[earlier].extent.end <= run.extent.start
    }
  }
  claim every run in @all {
    every offset in run.range.start..run.range.end { @sources[offset] == run.source_of(offset) }
  }

// The first position that the next run may stand for.
pub spec fn Runs.reach(self) -> Int {
  if @all.size == 0 { 0 } else { @all[@all.size - 1].extent.end }
}

pub fn Runs.new() -> Runs { Runs { all: [], sources: proof_only([]) } }

// Adds the run that comes next in the text, as part of the last one if it carries on from that.
pub fn Runs.add(edit self, run: Run) {
  proved require run.is_sound()
    and run.range.start == @sources.size
    and @reach() <= run.extent.start
  claim @sources.size == run.range.end and @reach() == run.extent.end
  claim every offset, source in @sources {
    source == if offset < run.range.start { (old @sources)[offset] } else { run.source_of(offset) }
  }

  @sources = proof_only(
    @sources + range_list(run.range.start, run.range.end).map(offset => run.source_of(offset))
  )

  if edit @all.last() is some(last) and last.is_continued_by(run) {
    last.range.end = run.range.end
    last.extent.end = run.extent.end
  } else {
    @all.push(run)
  }
}

fn Run.is_continued_by(self, next: Run) -> Bool {
  @kind is :characters and next.kind is :characters and @position_of(@range.end) == next.position
}

// Has the last run stand for all the positions up to `end` as well.
pub fn Runs.extend_last(edit self, end: Int) {
  proved require @reach() <= end
  claim @sources == old @sources and @reach() == end

  @all[@all.size - 1].extent.end = end
}

pub spec fn Runs.covers(self, range: Range) -> Bool {
  0 <= range.start < range.end <= @sources.size
}

// The index of the run that has a byte, if it's among the first `count`.
spec fn Runs.index_of(self, offset: Int, count: Int) -> Int {
  require 0 < count <= @all.size and 0 <= offset < @all[count - 1].range.end
  claim 0 <= result < count and @all[result].range.start <= offset < @all[result].range.end
  decreases count

  if offset >= @all[count - 1].range.start { count - 1 } else { @index_of(offset, count - 1) }
}

// The type's claims go from each run to its bytes. A claim about every byte needs the way back,
// which the prover doesn't find by itself.
proof fn Runs.sources_come_from_runs(self) {
  claim every offset, source in @sources {
    source == @all[@index_of(offset, @all.size)].source_of(offset)
  }
}

// The runs that share a byte with the range.
pub fn Runs.overlapping(self, range: Range) -> [Run] {
  claim if @covers(range) {
    @index_of(range.start, @all.size) <= @index_of(range.end - 1, @all.size)
      and result == @all[@index_of(range.start, @all.size)..@index_of(range.end - 1, @all.size) + 1]
  }

  // Both searches are of all the runs, so that the second finds its steps in the cache.
  first = @all.partition_point(run => run.range.end <= range.start)
  end = @all.partition_point(run => run.range.start < range.end)
  @all[first..max(first, end)]  // A range that's backward has no bytes to share.
}

pub spec fn Runs.is_in_one_block(self, range: Range) -> Bool {
  @covers(range)
    and every offset in range.start..range.end { @sources[offset].kind is not :boundary }
}

// The text has a byte at this offset, and it isn't a boundary.
pub spec fn Runs.is_from_node(self, offset: Int) -> Bool {
  0 <= offset < @sources.size and @sources[offset].kind is not :boundary
}

pub spec fn Runs.has_lone_boundaries(self) -> Bool {
  every offset, source in @sources {
    if source.kind is :boundary { @is_from_node(offset - 1) and @is_from_node(offset + 1) }
  }
}

pub fn Runs.has_boundary(self, range: Range) -> Bool {
  claim if @covers(range) { result == not @is_in_one_block(range) }

  runs = @overlapping(range)
  prove if @covers(range) {
    every offset in range.start..range.end {
      @sources[offset].kind
        == runs[@index_of(offset, @all.size) - @index_of(range.start, @all.size)].kind
    }
  }

  prove if @covers(range) {
    every run in runs {
      max(range.start, run.range.start) < range.end
        and @sources[max(range.start, run.range.start)].kind == run.kind
    }
  }

  runs.any(run => run.kind is :boundary)
}

// The bytes on both sides of an offset come from the same element.
pub spec fn Runs.is_inside_element(self, offset: Int) -> Bool {
  0 < offset < @sources.size
    and @sources[offset].kind is :element
    and @sources[offset - 1] == @sources[offset]
}

proof fn Runs.elements_are_whole_runs(self, index: Int, offset: Int) {
  require 0 <= index < @all.size and @all[index].range.start <= offset <= @all[index].range.end
  claim @is_inside_element(offset)
    == (@all[index].kind is :element and @all[index].range.start < offset < @all[index].range.end)
}

// Whether a range has some of an element's bytes, but not all.
pub fn Runs.splits_element(self, range: Range) -> Bool {
  claim if @covers(range) {
    result == (@is_inside_element(range.start) or @is_inside_element(range.end))
  } by {
    // Each end of the range can only be inside the element whose run has that end.
    @elements_are_whole_runs(@index_of(range.start, @all.size), range.start)
    @elements_are_whole_runs(@index_of(range.end - 1, @all.size), range.end)
  }

  runs = @overlapping(range)
  first = runs[0]
  last = runs[runs.size - 1]
  (first.kind is :element and first.range.start < range.start)
    or (last.kind is :element and last.range.end > range.end)
}

pub spec fn Runs.is_whole(self, range: Range) -> Bool {
  @covers(range) and not @is_inside_element(range.start) and not @is_inside_element(range.end)
}

pub spec fn Runs.has_point(self, offset: Int) -> Bool {
  @sources.size > 0 and 0 <= offset <= @sources.size and not @is_inside_element(offset)
}

// The bytes that share a position with this one: all of its element's, or else just itself.
pub fn Runs.unit_at(self, offset: Int) -> Range {
  proved require 0 <= offset < @sources.size
  claim result.start <= offset < result.end and @is_whole(result)
  claim (result.start < offset) == @is_inside_element(offset)
  claim every other in result.start..result.end { @sources[other] == @sources[offset] }

  byte = Range { start: offset, end: offset + 1 }
  run = @overlapping(byte)[0]
  if run.kind is :element { run.range } else { byte }
}

// The span has each visible character that's in the range, and no other.
pub spec fn Runs.is_span_of(self, span: Span, range: Range) -> Bool {
  every offset, source in @sources {
    source.kind is :boundary or span.has(source.position) == (range.start <= offset < range.end)
  }
}

pub proof fn Runs.keep_document_order(self, earlier: Int, later: Int) {
  require 0 <= earlier <= later < @sources.size
  claim @sources[earlier].position <= @sources[later].position

  prove @index_of(earlier, @all.size) <= @index_of(later, @all.size)
}

// The positions from a range's first character through its last. A boundary has none, so the span
// of just a boundary is empty.
pub fn Runs.span_of(self, range: Range) -> Span {
  claim if @covers(range) { result.start == @sources[range.start].position }
  claim if @is_whole(range) { @is_span_of(result, range) }

  runs = @overlapping(range)
  proof @sources_come_from_runs()
  start = runs[0].position_of(range.start)
  last = runs.last_where(run => run.kind is not :boundary) else return Span { start, end: start }
  Span { start, end: last.position_of(min(range.end, last.range.end) - 1) + 1 }
}

// All that a range stands for. The whitespace that collapsed into its spaces and line breaks is
// part of that, since it would come into view if they were replaced without it.
pub fn Runs.extent_of(self, range: Range) -> Span {
  proved require @is_in_one_block(range) and not @splits_element(range)

  // It has each visible character that's in the range, and no other.
  claim every offset, source in @sources {
    source.kind is :boundary
      or (result.start <= source.position < result.end) == (range.start <= offset < range.end)
  }

  runs = @overlapping(range)
  first = runs[0]
  last = runs[runs.size - 1]
  var extent = Span { start: first.extent.start, end: last.extent.end }
  if range.start > first.range.start { extent.start = first.position_of(range.start) }
  if range.end < last.range.end { extent.end = last.position_of(range.end) }
  proof @sources_come_from_runs()
  extent
}

pub spec fn Runs.shows(self, position: Int) -> Bool {
  any source in @sources { source.kind is not :boundary and source.position == position }
}

pub spec fn Runs.hides(self, start: Int, end: Int) -> Bool {
  every position in start..end { not @shows(position) }
}

// Whether any of a span's positions can be seen in the text.
pub fn Runs.shows_any(self, span: Span) -> Bool {
  claim result or @hides(span.start, span.end)

  @next_shown(span.start) is some(position) and position < span.end
}

// The first position from this one on that can be seen.
pub fn Runs.next_shown(self, position: Int) -> Int? {
  claim if result is some(found) { position <= found }
  claim @hides(position, result else Int.max_value())

  proof @sources_come_from_runs()
  next = try @all.get(@all.partition_point(run => run.end_position() <= position))
  max(next.position, position)
}

// Where the positions that can't be seen begin, if there are any just before this one.
pub fn Runs.unseen_start(self, position: Int) -> Int {
  claim result <= position and @hides(result, position)

  proof @sources_come_from_runs()
  last =
    @all.get(@all.partition_point(run => run.position < position) - 1) else return min(0, position)
  min(last.end_position(), position)
}
