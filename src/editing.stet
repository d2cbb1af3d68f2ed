// Turns what `replace` and `apply` are asked for, which refers to the text, into splices, which
// refer to the tree.
//
// Both calls make a batch of changes, and from there on they're the same. They differ only in the
// changes that they can ask for. A replacement's target is always a range, and its text becomes
// part of the text node there. An edit's target may be a point, and its content stays whole nodes.

import ./layout { Layout }
import ./points { Side }
import ./refusals { Reason, Refusal }
import ./runs { Range }
import ./siblings { Filling }
import ./splicing { Splice, all_arrive }
import ./tree { Node, Styles }

import ./proofs/terms/items { Item, has_no_block }
import ./proofs/terms/tracing { is_traced, things }

// Asks for a range to be replaced with a text. An empty text deletes it.
pub data Replacement { range: Range, text: Text }

// A range to replace, or an offset to insert at.
pub type Target = range(Range) | point(Int, Side)

// Asks for some nodes to be put in the document. They can't be or hold a block.
pub data Edit<Tag: Owned> { target: Target, content: List<Node<Tag>> }

// A replacement or an edit, whose text or content it borrows.
pub data Change<Tag: Owned> { target: Target, filling: Filling<Tag> }

pub fn change_for_replacement<Tag: Owned>(request: Replacement) -> Change<Tag> {
  claim result.target == :range(request.range)
  claim result.filling is :text(text) and text == request.text

  Change { target: :range(request.range), filling: :text(request.text) }
}

pub fn change_for_edit<Tag: Owned>(request: Edit<Tag>) -> Change<Tag> {
  claim result.target == request.target
  claim result.filling is :nodes(nodes) and identical(nodes, request.content)

  Change { target: request.target, filling: :nodes(request.content) }
}

fn Target.as_range(self) -> Range {
  match self {
    :range(range) => range
    :point(offset, _) => Range { start: offset, end: offset }
  }
}

fn Change.start(self) -> Int { @target.as_range().start }

spec fn Change.is_replacement(self) -> Bool { @target is :range(_) and @filling is :text(_) }

// Sorts the changes by where they start. Those that start together stay as they were listed.
pub fn in_text_order<Tag: Owned>(take changes: List<Change<Tag>>) -> List<Change<Tag>> {
  claim is_permutation(result, old changes) and are_in_text_order(result)
  claim keeps_ties(result, old changes, (first, second) => first.start() < second.start())

  changes.sort_by_int(change => change.start())
  changes
}

pub spec fn are_in_text_order<Tag: Owned>(changes: [Change<Tag>]) -> Bool {
  every later, change in changes {
    every earlier in 0..later { changes[earlier].start() <= change.start() }
  }
}

spec fn is_usable(target: Target, layout: Layout) -> Bool {
  match target {
    :range(range) => refusals.is_replaceable(layout, range)
    :point(offset, _) => refusals.is_point(layout, offset)
  }
}

pub spec fn is_good_alone<Tag: Owned>(
  change: Change<Tag>,
  layout: Layout,
  styles: Styles<Tag>,
) -> Bool {
  is_usable(change.target, layout) and has_no_block(change.filling.all_items(styles))
}

// The change at this index begins strictly inside a range, or is a range that begins where an
// earlier one does.
spec fn overlaps<Tag: Owned>(index: Int, changes: [Change<Tag>]) -> Bool {
  require 0 <= index < changes.size

  start = changes[index].start()
  any at, other in changes {
    other.target is :range(range)
      and (range.start < start < range.end
        or (range.start == start and at < index and changes[index].target is :range(_)))
  }
}

spec fn is_good<Tag: Owned>(
  index: Int,
  changes: [Change<Tag>],
  layout: Layout,
  styles: Styles<Tag>,
) -> Bool {
  0 <= index < changes.size
    and is_good_alone(changes[index], layout, styles)
    and not overlaps(index, changes)
}

pub spec fn are_good<Tag: Owned>(
  changes: [Change<Tag>],
  layout: Layout,
  styles: Styles<Tag>,
) -> Bool {
  every index in 0..changes.size { is_good(index, changes, layout, styles) }
}

// The refusal names the first bad change, and blames an overlap just if that's its only fault.
pub spec fn is_fair<Tag: Owned>(
  refusal: Refusal,
  changes: [Change<Tag>],
  layout: Layout,
  styles: Styles<Tag>,
) -> Bool {
  any index, named in changes {
    refusal.range == named.target.as_range()
      and not is_good(index, changes, layout, styles)
      and (refusal.reason is :overlaps) == is_good_alone(named, layout, styles)
      and every earlier in 0..index { is_good(earlier, changes, layout, styles) }
  }
}

// Each change has one splice.
pub spec fn carry_out<Tag: Owned>(
  splices: [Splice<Tag>],
  changes: [Change<Tag>],
  layout: Layout,
) -> Bool {
  splices.size == changes.size
    and every index, splice in splices { carries_out(splice, changes[index], layout) }
}

// The splice has the change's filling, and removes no visible character but its range's.
spec fn carries_out<Tag: Owned>(splice: Splice<Tag>, change: Change<Tag>, layout: Layout) -> Bool {
  identical(splice.filling, change.filling) and match change.target {
    :range(range) => is_over(splice, range, layout)
    :point(offset, side) => points.is_at(splice, offset, side, layout.runs)
  }
}

// The splice's filling goes at the range's first character. It removes the visible characters that
// are in the range, and no others.
spec fn is_over<Tag: Owned>(splice: Splice<Tag>, range: Range, layout: Layout) -> Bool {
  layout.runs.is_in_one_block(range)
    and splice.placement is :instead
    and splice.at == layout.runs.sources[range.start].position
    and every offset, source in layout.runs.sources {
      source.kind is :boundary
        or (splice.span.start <= source.position < splice.span.end)
          == (range.start <= offset < range.end)
    }
}

// Each splice is at a character of the text, and so at an item that takes its filling.
pub proof fn splices_arrive<Tag: Owned>(
  splices: [Splice<Tag>],
  changes: [Change<Tag>],
  layout: Layout,
  all: [Item<Tag>],
) {
  require carry_out(splices, changes, layout),
    is_traced(layout.text, layout.runs.sources, things(all))
  claim all_arrive(splices, all)
}

// A splice for each change, unless one of them is refused.
pub fn splices_for<Tag: Owned>(
  layout: Layout,
  changes: [Change<Tag>],
  styles: Styles<Tag>,
) -> List<Splice<Tag>> fails Refusal {
  from changes
  proved require are_in_text_order(changes)
  claim if succeeds { carry_out(result, changes, layout) }
  claim succeeds == are_good(changes, layout, styles)
  claim if fails refusal { is_fair(refusal, changes, layout, styles) }

  check_batch(layout, changes, styles)
  changes.map(change => splice_for(layout, change))
}

// Refuses the first bad change.
fn check_batch<Tag: Owned>(layout: Layout, changes: [Change<Tag>], styles: Styles<Tag>)
    fails Refusal {
  proved require are_in_text_order(changes)
  claim succeeds == are_good(changes, layout, styles)
  claim if fails refusal { is_fair(refusal, changes, layout, styles) }
  claim if fails refusal and changes.all(change => change.is_replacement()) {
    refusal.reason is :overlaps or refusal.reason == refusals.to_replace(layout, refusal.range)
  }

  // Of the ranges so far, only the last can reach as far as the next change.
  var replaced = Range { start: 0, end: 0 }
  for done, change in changes {
    invariant every passed in 0..done { is_good(passed, changes, layout, styles) }
    invariant replaced == Range { start: 0, end: 0 }
      or any passed in 0..done { changes[passed].target == :range(replaced) }
    invariant every passed in 0..done {
      if changes[passed].target is :range(earlier) {
        earlier == replaced or earlier.end <= replaced.start
      }
    }

    range = change.target.as_range()
    if own_fault(layout, change, styles) is some(reason) { fail Refusal { range, reason } }
    is_point = change.target is :point(_, _)
    if is_point and range.start == replaced.start { continue }
    if range.start < replaced.end { fail Refusal { range, reason: :overlaps } }
    if not is_point { replaced = range }
  }
}

// Why the change would be refused if it were the only one.
pub inline fn own_fault<Tag: Owned>(
  layout: Layout,
  change: Change<Tag>,
  styles: Styles<Tag>,
) -> Reason? {
  claim (result is none) == is_good_alone(change, layout, styles)

  reason = match change.target {
    :range(range) => refusals.to_replace(layout, range)
    :point(offset, _) => refusals.to_insert_at(layout, offset)
  }

  :nodes(content) = change.filling else return reason
  reason else refusals.to_put_in(content, styles)
}

fn splice_for<Tag: Owned>(layout: Layout, change: Change<Tag>) -> Splice<Tag> {
  from change
  proved require is_usable(change.target, layout)
  claim carries_out(result, change, layout)

  match change.target {
    :range(range) => Splice {
      span: layout.runs.extent_of(range),
      at: layout.runs.span_of(range).start,
      placement: :instead,
      filling: change.filling,
    }
    :point(offset, side) => points.splice_at(layout.runs, offset, side, change.filling)
  }
}
