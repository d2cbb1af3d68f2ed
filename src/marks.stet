// Turns the ranges that are given to `wrap` or `unwrap` into marks, which are spans of the tree.
// Wrapping also has a sweep here, which knows the marks that cover each position.

import ./runs { Range, Runs }
import ./tree { Span }

// Where to put a tag on, or take it off. Marks are kept in the order that wrappers nest in,
// outermost first, which is also in order of their starts.
pub data Mark { span: Span, tag_index: Int }

pub spec fn are_in_order(marks: [Mark]) -> Bool {
  every later, mark in marks {
    every earlier in 0..later { marks[earlier].span.start <= mark.span.start }
  }
}

// The indexes of the marks that have a position, among the first `count`.
pub spec fn marks_at(position: Int, marks: [Mark], count: Int) -> [Int] {
  range_list(0, count).filter(index => marks.get(index) is some(mark) and mark.span.has(position))
}

pub spec fn tag_indexes(mark_indexes: [Int], marks: [Mark]) -> [Int] {
  mark_indexes.map(index => if marks.get(index) is some(mark) { mark.tag_index } else { -1 })
}

// The marks that have a visible character are those of its ranges, in the same order.
pub spec fn stand_for(marks: [Mark], order: [Int], ranges: [Range], runs: Runs) -> Bool {
  every offset, source in runs.sources {
    source.kind is :boundary
      or tag_indexes_at(source.position, marks) == ranges_at(offset, order, ranges)
  }
}

pub spec fn tag_indexes_at(position: Int, marks: [Mark]) -> [Int] {
  marks.filter(mark => mark.span.has(position)).map(mark => mark.tag_index)
}

// The indexes in an order whose ranges have the byte at an offset.
pub spec fn ranges_at(offset: Int, order: [Int], ranges: [Range]) -> [Int] {
  order.filter(index => ranges.get(index) is some(range) and range.start <= offset < range.end)
}

pub proof fn indexes_match_marks(position: Int, marks: [Mark], count: Int) {
  require 0 <= count <= marks.size
  claim tag_indexes(marks_at(position, marks, count), marks)
    == tag_indexes_at(position, marks[..count])

  if count > 0 { indexes_match_marks(position, marks, count - 1) }
}

// A range that's just a boundary has no character to change. It gets no mark, since text is cut at
// each.
pub fn marks_for(ranges: [Range], runs: Runs) -> List<Mark> {
  proved require every range in ranges { runs.is_whole(range) }
  claim are_in_order(result) and stand_for(result, nesting_order(ranges), ranges, runs)
  claim every mark in result { mark.span.start < mark.span.end }

  prove every first in ranges {
    every second in ranges {
      if first.start <= second.start {
        runs.sources[first.start].position <= runs.sources[second.start].position
      }
    }
  } by {
    runs.keep_document_order(first.start, second.start)
  }

  order = nesting_order(ranges)
  var marks = List<Mark>()
  for done, index in order {
    invariant are_in_order(marks) and stand_for(marks, order[..done], ranges, runs)
    invariant every mark in marks {
      done > 0 and mark.span.start <= runs.sources[ranges[order[done - 1]].start].position
    }

    span = runs.span_of(ranges[index])
    if span.start < span.end { marks.push(Mark { span, tag_index: index }) }
  }

  marks
}

// The ranges' indexes, outermost first. Their spans can't decide this, since a span leaves out a
// boundary at either end of its range.
pub fn nesting_order(ranges: [Range]) -> List<Int> {
  claim is_permutation(result, range_list(0, ranges.size))
  claim every index in result { 0 <= index < ranges.size }
  claim every at, inner in result {
    every before in 0..at { goes_around(result[before], inner, ranges) }
  }

  var order = List<Int>.filled_by(ranges.size, index => index)
  order.sort_by(index => (ranges[index].start, -ranges[index].end))
  order
}

// The range that starts first is outermost, then the longer one, then the one that's listed first.
spec fn goes_around(outer: Int, inner: Int, ranges: [Range]) -> Bool {
  require 0 <= outer < ranges.size and 0 <= inner < ranges.size

  if ranges[outer].start != ranges[inner].start { return ranges[outer].start < ranges[inner].start }
  if ranges[outer].end != ranges[inner].end { return ranges[outer].end > ranges[inner].end }
  outer < inner
}

// `started` counts the marks that begin at or before the position, and `covering` has the indexes
// of those that haven't ended, in order.
pub type Sweep { pub readonly position: Int, pub readonly covering: List<Int>, started: Int }

spec fn Sweep.is_right_so_far(self, marks: [Mark]) -> Bool {
  are_in_order(marks)
    and 0 <= @started <= marks.size
    and (every index in 0..@started { marks[index].span.start <= @position })
    and @covering == marks_at(@position, marks, @started)
}

pub spec fn Sweep.follows(self, marks: [Mark]) -> Bool {
  @is_right_so_far(marks)
    and (every index in @started..marks.size { marks[index].span.start > @position })
    and @covering == marks_at(@position, marks, marks.size)
}

pub fn Sweep.new(marks: [Mark]) -> Sweep {
  proved require are_in_order(marks)
  claim result.follows(marks) and result.position == 0

  var sweep = Sweep { position: 0, covering: [], started: 0 }
  sweep.advance(0, marks)
  sweep
}

pub fn Sweep.advance(edit self, count: Int, marks: [Mark]) {
  proved require @is_right_so_far(marks) and count >= 0
  claim @follows(marks) and @position == old @position + count

  position = @position + count
  while marks.get(@started) is some(mark) and mark.span.start <= position {
    invariant old @started <= @started <= marks.size
    invariant every index in 0..@started { marks[index].span.start <= position }
    invariant @covering == old @covering + range_list(old @started, @started)

    @covering.push(@started)
    @started += 1
  }

  proof drop_ended(@position, position, marks, old @started, @started)
  @covering.retain(index => marks[index].span.end > position)
  prove @covering == marks_at(position, marks, @started)
  prove every end in @started..=marks.size { @covering == marks_at(position, marks, end) }
  @position = position
}

// How many of the next `limit` positions come before a mark begins or ends.
pub fn Sweep.steady_count(self, limit: Int, marks: [Mark]) -> Int {
  proved require @follows(marks) and limit >= 0
  claim min(limit, 1) <= result <= limit
  claim every later in @position..@position + result {
    marks_at(later, marks, marks.size) == @covering
  }

  var end = @position + limit
  if marks.get(@started) is some(next) { end = min(end, next.span.start) }
  for done, index in @covering {
    invariant every passed in @covering[..done] { end <= marks[passed].span.end }

    end = min(end, marks[index].span.end)
  }

  prove every index, mark in marks {
    if mark.span.has(@position) { @covering.has(index) }
  }

  prove every later in @position..end { marks_at(later, marks, marks.size) == @covering } by {
    same_marks(@position, later, marks, marks.size)
  }

  end - @position
}

// The marks at a later position are the earlier ones and the new ones, less those that have ended.
proof fn drop_ended(earlier: Int, later: Int, marks: [Mark], had: Int, count: Int) {
  require earlier <= later, 0 <= had <= count <= marks.size
  require every index in 0..count {
    marks[index].span.start <= if index < had { earlier } else { later }
  }

  claim (marks_at(earlier, marks, had) + range_list(had, count)).filter(
    index => marks[index].span.end > later
  ) == marks_at(later, marks, count)
  decreases count

  if count > 0 {
    drop_ended(earlier, later, marks, min(had, count - 1), count - 1)
  }
}

proof fn same_marks(earlier: Int, later: Int, marks: [Mark], count: Int) {
  require every mark in marks { mark.span.has(earlier) == mark.span.has(later) }
  claim marks_at(earlier, marks, count) == marks_at(later, marks, count)

  if count > 0 { same_marks(earlier, later, marks, count - 1) }
}
