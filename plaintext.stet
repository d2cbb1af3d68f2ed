// A plain text view of a marked-up tree, which maps back to the tree's nodes.

pub module

import ./src/layout { Layout }
import ./src/origins
import ./src/refusals
import ./src/runs
import ./src/splicing { Splice }
import ./src/tree

pub type Node<Tag: Owned> = tree.Node<Tag>
pub type Display = tree.Display
pub type Range = runs.Range
pub type Origin = origins.Origin
pub type Refusal = refusals.Refusal
pub type Reason = refusals.Reason

// Asks for a range to be replaced with a text. An empty text deletes it.
pub data Replacement { range: Range, text: Text }

// A document and its visible text. A view never changes, so a range that's found in its text can't
// go stale.
pub type View<Tag: Owned + Copy> {
  pub readonly nodes: List<Node<Tag>>,
  display_of: fn(Tag) -> Display,
  layout: Layout,
}

// Flattens a document. `display_of` says how an element with a given tag appears in the text.
pub fn View.new(take nodes: List<Node<Tag>>, take display_of: fn(Tag) -> Display) -> View<Tag> {
  layout = Layout.new(nodes, display_of)
  View { nodes, display_of, layout }
}

// The text that a reader sees.
pub fn View.text(self) -> Str { @layout.text }

// Says where the characters in a range came from, in order. The newline between two blocks comes
// from no node, and is left out.
pub fn View.origins(self, range: Range) -> List<Origin> fails Refusal {
  if refusals.to_read(@layout, range) is some(reason) { fail Refusal { range, reason } }
  origins.of_range(@layout, range)
}

// The tags of the elements along an origin's path, outermost first. Returns none if the path leads
// to no node of this view.
pub fn View.tags_along(self, path: [Int]) -> List<Tag>? { origins.tags_along(@nodes, path) }

// Why `replace` would refuse this range on its own, or none if it wouldn't. Use it to pass over the
// matches that cross a block boundary.
pub fn View.refusal_to_replace(self, range: Range) -> Reason? {
  refusals.to_replace(@layout, range)
}

// Returns the document with each range replaced. The ranges may come in any order, and may touch
// but not overlap. If one is refused, nothing is returned.
//
// The new text goes where the range's first character was, inside the same elements. An inline
// element that's left with no children is removed. Hidden elements are always kept.
pub fn View.replace(self, replacements: [Replacement]) -> List<Node<Tag>> fails Refusal {
  splicing.apply(@nodes, splices_for(@layout, replacements), @display_of)
}

fn splices_for(layout: Layout, replacements: [Replacement]) -> List<Splice> fails Refusal {
  var splices = List<Splice>(), previous_end = 0
  for replacement in replacements.sorted_by(each => each.range.start) {
    range = replacement.range
    if refusals.to_replace(layout, range) is some(reason) { fail Refusal { range, reason } }
    if range.start < previous_end { fail Refusal { range, reason: :overlaps } }
    previous_end = range.end
    at = layout.runs.span_of(range).start
    splices.push(Splice { span: layout.runs.extent_of(range), at, text: replacement.text })
  }

  splices
}
