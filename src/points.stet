// Finds where in the tree a point of the text is.

import ./runs { Range, Runs }
import ./siblings { Filling }
import ./splicing { Splice }

// Picks a point's neighbor: the character, line break or stand-in just before it, or just after it.
// If that side has an end of the text or the newline between blocks, the other side is used.
pub type Side = left | right

// The splice's filling goes on the point's side of its neighbor, and it removes nothing visible.
pub spec fn is_at<Tag: Owned>(splice: Splice<Tag>, offset: Int, side: Side, runs: Runs) -> Bool {
  is_left = not runs.is_from_node(offset) or (side is :left and runs.is_from_node(offset - 1))
  neighbor = if is_left { offset - 1 } else { offset }
  runs.is_from_node(neighbor)
    and splice.at == runs.sources[neighbor].position
    and (if is_left { splice.placement is :after } else { splice.placement is :before })
    and every source in runs.sources {
      source.kind is :boundary or not splice.span.has(source.position)
    }
}

// The splice that puts content beside a point's neighbor. It removes the whitespace that collapsed
// into the neighbor on that side, which the content would bring into view.
pub fn splice_at<Tag: Owned>(
  runs: Runs,
  offset: Int,
  side: Side,
  filling: Filling<Tag>,
) -> Splice<Tag> {
  from filling
  proved require runs.has_point(offset) and runs.has_lone_boundaries()
  claim is_at(result, offset, side, runs)
  claim identical(result.filling, filling)

  is_left = uses_left(runs, offset, side)
  neighbor = runs.unit_at(if is_left { offset - 1 } else { offset })
  at = runs.span_of(neighbor).start
  var span = runs.extent_of(neighbor)
  if is_left { span.start = at + 1 } else { span.end = at }
  if filling is :nodes([]) { span.end = span.start }
  Splice { span, at, placement: if is_left { :after } else { :before }, filling }
}

fn uses_left(runs: Runs, offset: Int, side: Side) -> Bool {
  match side {
    :left => can_be_neighbor(runs, offset - 1)
    :right => not can_be_neighbor(runs, offset)
  }
}

// A byte that's outside the text is in no run.
fn can_be_neighbor(runs: Runs, offset: Int) -> Bool {
  claim result == runs.is_from_node(offset)

  runs.overlapping(Range { start: offset, end: offset + 1 }).any(run => run.kind is not :boundary)
}
