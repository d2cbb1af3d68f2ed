// Turns edits, which refer to the text, into splices, which refer to the tree.

import ./layout { Layout }
import ./points { Side }
import ./refusals { Reason, Refusal }
import ./replacing
import ./runs { Range }
import ./splicing { Splice }
import ./tree { Node, Styles }

// A range to replace, or an offset to insert at.
pub type Target = range(Range) | point(Int, Side)

// Asks for some nodes to be put in the document. They can't be or hold a block.
pub data Edit<Tag: Owned> { target: Target, content: List<Node<Tag>> }

fn Target.as_range(self) -> Range {
  match self {
    :range(range) => range
    :point(offset, _) => Range { start: offset, end: offset }
  }
}

spec fn is_usable(target: Target, layout: Layout) -> Bool {
  match target {
    :range(range) => refusals.is_replaceable(layout, range)
    :point(offset, _) => refusals.is_point(layout, offset)
  }
}

// Why the edit would be refused if it were the only one.
pub fn own_fault<Tag: Owned>(layout: Layout, request: Edit<Tag>, styles: Styles<Tag>) -> Reason? {
  claim if result is none { is_usable(request.target, layout) }

  reason = match request.target {
    :range(range) => refusals.to_replace(layout, range)
    :point(offset, _) => refusals.to_insert_at(layout, offset)
  }

  reason else refusals.to_put_in(request.content, styles)
}

pub fn splices_for<Tag: Owned + Copy>(
  layout: Layout,
  edits: [Edit<Tag>],
  styles: Styles<Tag>,
) -> List<Splice<Tag>> fails Refusal {
  check_batch(layout, edits, styles)
  var splices = edits.map(each => splice_for(layout, each))

  // The sort is stable, so points that tie stay as they were listed.
  splices.sort_by(splice => (splice.at, Int(splice.placement)))
  splices
}

// Refuses the bad edit that starts first, and then the one that's listed first.
fn check_batch<Tag: Owned>(layout: Layout, edits: [Edit<Tag>], styles: Styles<Tag>) fails Refusal {
  claim if succeeds {
    every each in edits { is_usable(each.target, layout) }
  }

  var replaced = Range { start: 0, end: 0 }
  order = checking_order(edits)
  for done, index in order {
    invariant every passed in order[..done] { is_usable(edits[passed].target, layout) }

    range = edits[index].target.as_range()
    if own_fault(layout, edits[index], styles) is some(reason) { fail Refusal { range, reason } }
    is_point = edits[index].target is :point(_, _)
    if is_point and range.start == replaced.start { continue }
    if range.start < replaced.end { fail Refusal { range, reason: :overlaps } }
    if not is_point { replaced = range }
  }
}

fn checking_order<Tag: Owned>(edits: [Edit<Tag>]) -> List<Int> {
  claim is_permutation(result, range_list(0, edits.size))
  claim every index in result { 0 <= index < edits.size }
  claim every index in 0..edits.size { result.has(index) }

  var order = List<Int>.filled_by(edits.size, index => index)
  order.sort_by(index => edits[index].target.as_range().start)
  order
}

fn splice_for<Tag: Owned + Copy>(layout: Layout, request: Edit<Tag>) -> Splice<Tag> {
  proved require is_usable(request.target, layout)

  match request.target {
    :range(range) => replacing.splice_over<Tag>(layout, range, :nodes(request.content))
    :point(offset, side) => points.splice_at(layout.runs, offset, side, request.content)
  }
}
