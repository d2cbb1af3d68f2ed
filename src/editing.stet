// Turns edits, which refer to the text, into splices, which refer to the tree.

import ./layout { Layout }
import ./points { Side }
import ./refusals { Reason, Refusal }
import ./replacing
import ./runs { Range }
import ./splicing { Splice }
import ./tree { Node, Styles }

import ./proofs/terms/items { has_no_block, items }

// A range to replace, or an offset to insert at.
pub type Target = range(Range) | point(Int, Side)

// Asks for some nodes to be put in the document. They can't be or hold a block.
pub data Edit<Tag: Owned> { target: Target, content: List<Node<Tag>> }

fn Target.as_range(self) -> Range {
  match self {
    :range(range) => range
    :point(offset, _) => Range { start: offset, end: offset }
  }
}

spec fn is_usable(target: Target, layout: Layout) -> Bool {
  match target {
    :range(range) => refusals.is_replaceable(layout, range)
    :point(offset, _) => refusals.is_point(layout, offset)
  }
}

pub spec fn is_good_alone<Tag: Owned>(
  request: Edit<Tag>,
  layout: Layout,
  styles: Styles<Tag>,
) -> Bool {
  is_usable(request.target, layout) and has_no_block(items(request.content, styles, []))
}

// The edit at this index begins strictly inside a range, or is a range that begins where one that's
// listed earlier does.
spec fn overlaps<Tag: Owned>(index: Int, edits: [Edit<Tag>]) -> Bool {
  require 0 <= index < edits.size

  start = edits[index].target.as_range().start
  any at, other in edits {
    other.target is :range(range)
      and (range.start < start < range.end
        or (range.start == start and at < index and edits[index].target is :range(_)))
  }
}

pub spec fn is_good<Tag: Owned>(
  index: Int,
  edits: [Edit<Tag>],
  layout: Layout,
  styles: Styles<Tag>,
) -> Bool {
  0 <= index < edits.size
    and is_good_alone(edits[index], layout, styles)
    and not overlaps(index, edits)
}

// The edit that starts first, and then the one that's listed first.
spec fn comes_first<Tag: Owned>(first: Int, second: Int, edits: [Edit<Tag>]) -> Bool {
  require 0 <= first < edits.size and 0 <= second < edits.size

  lead = edits[second].target.as_range().start - edits[first].target.as_range().start
  lead > 0 or (lead == 0 and first < second)
}

// The refusal names the first bad edit, and blames an overlap just if that's its only fault.
pub spec fn is_fair<Tag: Owned>(
  refusal: Refusal,
  edits: [Edit<Tag>],
  layout: Layout,
  styles: Styles<Tag>,
) -> Bool {
  any index, named in edits {
    refusal.range == named.target.as_range()
      and not is_good(index, edits, layout, styles)
      and (refusal.reason is :overlaps) == is_good_alone(named, layout, styles)
      and every other in 0..edits.size {
        if comes_first(other, index, edits) { is_good(other, edits, layout, styles) }
      }
  }
}

// Why the edit would be refused if it were the only one.
pub fn own_fault<Tag: Owned>(layout: Layout, request: Edit<Tag>, styles: Styles<Tag>) -> Reason? {
  claim (result is none) == is_good_alone(request, layout, styles)

  reason = match request.target {
    :range(range) => refusals.to_replace(layout, range)
    :point(offset, _) => refusals.to_insert_at(layout, offset)
  }

  reason else refusals.to_put_in(request.content, styles)
}

// The splices are in the order that the edits are listed.
pub fn splices_for<Tag: Owned + Copy>(
  layout: Layout,
  edits: [Edit<Tag>],
  styles: Styles<Tag>,
) -> List<Splice<Tag>> fails Refusal {
  claim if succeeds { carry_out(result, edits, layout) }
  claim succeeds == every index in 0..edits.size { is_good(index, edits, layout, styles) }
  claim if fails refusal { is_fair(refusal, edits, layout, styles) }

  check_batch(layout, edits, styles)
  edits.map(each => splice_for(layout, each))
}

// Each edit has one splice, which has its content, and removes no visible character but its
// range's.
pub spec fn carry_out<Tag: Owned>(
  splices: [Splice<Tag>],
  edits: [Edit<Tag>],
  layout: Layout,
) -> Bool {
  splices.size == edits.size
    and every index, splice in splices { carries_out(splice, edits[index], layout) }
}

spec fn carries_out<Tag: Owned>(splice: Splice<Tag>, request: Edit<Tag>, layout: Layout) -> Bool {
  splice.filling is :nodes(nodes) and identical(nodes, request.content) and match request.target {
    :range(range) => replacing.is_over(splice, range, layout)
    :point(offset, side) => points.is_at(splice, offset, side, layout.runs)
  }
}

// Refuses the bad edit that starts first, and then the one that's listed first.
fn check_batch<Tag: Owned>(layout: Layout, edits: [Edit<Tag>], styles: Styles<Tag>) fails Refusal {
  claim succeeds == every index in 0..edits.size { is_good(index, edits, layout, styles) }
  claim if fails refusal { is_fair(refusal, edits, layout, styles) }

  // Of the ranges so far, only the last can reach as far as the next edit.
  var replaced = Range { start: 0, end: 0 }
  order = checking_order(edits)
  for done, index in order {
    invariant every passed in order[..done] { is_good(passed, edits, layout, styles) }
    invariant replaced == Range { start: 0, end: 0 }
      or any passed in order[..done] { edits[passed].target == :range(replaced) }
    invariant every passed in order[..done] {
      if edits[passed].target is :range(earlier) {
        earlier == replaced or earlier.end <= replaced.start
      }
    }

    prove every other in 0..edits.size {
      comes_first(other, index, edits) == order[..done].has(other)
    }

    range = edits[index].target.as_range()
    if own_fault(layout, edits[index], styles) is some(reason) { fail Refusal { range, reason } }
    is_point = edits[index].target is :point(_, _)
    if is_point and range.start == replaced.start { continue }
    if range.start < replaced.end { fail Refusal { range, reason: :overlaps } }
    if not is_point { replaced = range }
  }
}

fn checking_order<Tag: Owned>(edits: [Edit<Tag>]) -> List<Int> {
  claim is_permutation(result, range_list(0, edits.size))
  claim every index in result { 0 <= index < edits.size }
  claim every index in 0..edits.size { result.has(index) }
  claim every at, later in result {
    every before in 0..at { comes_first(result[before], later, edits) }
  }

  var order = List<Int>.filled_by(edits.size, index => index)
  order.sort_by(index => edits[index].target.as_range().start)
  order
}

fn splice_for<Tag: Owned + Copy>(layout: Layout, request: Edit<Tag>) -> Splice<Tag> {
  proved require is_usable(request.target, layout)
  claim carries_out(result, request, layout)

  match request.target {
    :range(range) => replacing.splice_over<Tag>(layout, range, :nodes(request.content))
    :point(offset, side) => points.splice_at(layout.runs, offset, side, request.content)
  }
}
