// Turns edits, which refer to the text, into splices, which refer to the tree.

import ./layout { Layout }
import ./refusals { Reason, Refusal }
import ./replacing
import ./runs { Range }
import ./splicing { Splice }
import ./tree { Node, Styles }

// A range to replace.
pub type Target = range(Range)

// Asks for some nodes to be put in the document. They can't be or hold a block.
pub data Edit<Tag: Owned> { target: Target, content: List<Node<Tag>> }

fn Target.as_range(self) -> Range {
  match self {
    :range(range) => range
  }
}

// Why the edit would be refused if it were the only one.
pub fn own_fault<Tag: Owned>(layout: Layout, request: Edit<Tag>, styles: Styles<Tag>) -> Reason? {
  reason = match request.target {
    :range(range) => refusals.to_replace(layout, range)
  }

  reason else refusals.to_put_in(request.content, styles)
}

pub fn splices_for<Tag: Owned + Copy>(
  layout: Layout,
  edits: [Edit<Tag>],
  styles: Styles<Tag>,
) -> List<Splice<Tag>> fails Refusal {
  check_batch(layout, edits, styles)
  var splices = edits.map(each => splice_for(layout, each))
  splices.sort_by(splice => splice.at)
  splices
}

// Refuses the bad edit that starts first, and then the one that's listed first.
fn check_batch<Tag: Owned>(layout: Layout, edits: [Edit<Tag>], styles: Styles<Tag>) fails Refusal {
  var replaced = Range { start: 0, end: 0 }
  for index in checking_order(edits) {
    range = edits[index].target.as_range()
    if own_fault(layout, edits[index], styles) is some(reason) { fail Refusal { range, reason } }
    if range.start < replaced.end { fail Refusal { range, reason: :overlaps } }
    replaced = range
  }
}

fn checking_order<Tag: Owned>(edits: [Edit<Tag>]) -> List<Int> {
  var order = List<Int>.filled_by(edits.size, index => index)
  order.sort_by(index => edits[index].target.as_range().start)
  order
}

fn splice_for<Tag: Owned + Copy>(layout: Layout, request: Edit<Tag>) -> Splice<Tag> {
  match request.target {
    :range(range) => replacing.splice_over<Tag>(layout, range, :nodes(request.content))
  }
}
