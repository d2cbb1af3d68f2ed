// The rules for which ranges, points and content a caller may use. Each `to_` function returns the
// reason to refuse one, or none if there isn't any.

import ./layout { Layout }
import ./runs { Range }
import ./tree { Node, Styles }

import ./proofs/terms/items { has_no_block, items, items_of }

pub table Reason     | explanation: Str {
  out_of_bounds      | "isn't inside the text"
  empty              | "has no characters"
  splits_character   | "begins or ends inside a character"
  splits_stand_in    | "begins or ends inside a stand-in"
  crosses_block      | "crosses a block boundary"
  overlaps           | "overlaps another range"
  wrapper_not_inline | "can't be wrapped in an element that isn't inline"
  block_in_content   | "can't take content that has a block"
}

// A range that the caller gave, and why it can't be used.
pub data Refusal { range: Range, reason: Reason }

Refusal is Shown {
  fn text(self) -> Text {
    "the range {@range.start}..{@range.end} {@reason.explanation}"
  }
}

// The range is one or more whole characters of the text.
pub spec fn is_readable(layout: Layout, range: Range) -> Bool {
  0 <= range.start < range.end <= layout.text.size
    and layout.text.is_boundary(range.start)
    and layout.text.is_boundary(range.end)
}

pub spec fn is_editable(layout: Layout, range: Range) -> Bool {
  is_readable(layout, range)
    and not layout.runs.is_inside_element(range.start)
    and not layout.runs.is_inside_element(range.end)
}

pub spec fn is_replaceable(layout: Layout, range: Range) -> Bool {
  is_editable(layout, range) and layout.runs.is_in_one_block(range)
}

pub spec fn is_point(layout: Layout, offset: Int) -> Bool {
  layout.runs.has_point(offset) and layout.text.is_boundary(offset)
}

pub fn to_read(layout: Layout, range: Range) -> Reason? {
  claim (result is none) == is_readable(layout, range)

  text = layout.text
  if not (0 <= range.start <= text.size and 0 <= range.end <= text.size) { return :out_of_bounds }
  if range.start >= range.end { return :empty }
  if not (text.is_boundary(range.start) and text.is_boundary(range.end)) {
    return :splits_character
  }

  none
}

pub fn to_edit(layout: Layout, range: Range) -> Reason? {
  claim (result is none) == is_editable(layout, range)

  if to_read(layout, range) is some(reason) { return reason }
  if layout.runs.splits_element(range) { :splits_stand_in } else { none }
}

pub fn to_replace(layout: Layout, range: Range) -> Reason? {
  claim (result is none) == is_replaceable(layout, range)

  if to_edit(layout, range) is some(reason) { return reason }
  if layout.runs.has_boundary(range) { :crosses_block } else { none }
}

pub fn to_insert_at(layout: Layout, offset: Int) -> Reason? {
  claim (result is none) == is_point(layout, offset)

  text = layout.text
  if not 0 <= offset <= text.size { return :out_of_bounds }
  if text.is_empty() { return :empty }
  if not text.is_boundary(offset) { return :splits_character }
  if offset < text.size and layout.runs.unit_at(offset).start < offset { return :splits_stand_in }
  none
}

pub fn to_put_in<Tag: Owned>(content: [Node<Tag>], styles: Styles<Tag>) -> Reason? {
  claim (result is none) == has_no_block(items(content, styles, []))

  if has_block(content, styles) { :block_in_content } else { none }
}

fn has_block<Tag: Owned>(nodes: [Node<Tag>], styles: Styles<Tag>) -> Bool {
  claim result == not has_no_block(items(nodes, styles, []))

  for at, node in nodes {
    invariant has_no_block(items(nodes[..at], styles, []))

    prove identical(
      items(nodes, styles, []),
      items(nodes[..at], styles, [])
        + items_of(node, styles, [])
        + items(nodes[at + 1..], styles, []),
    )
    :element(tag, children) = node else continue
    match styles.display_of(tag) {
      :block | :preformatted => return true
      :inline => if has_block(children, styles) { return true }
      :line_break | :stand_in(_) | :hidden => {}
    }
  }

  false
}
