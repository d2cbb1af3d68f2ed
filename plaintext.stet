// A plain text view of a marked-up tree, which maps back to the tree's nodes.

pub module

import ./src/layout { Layout }
import ./src/origins
import ./src/refusals
import ./src/runs
import ./src/tree

pub type Node<Tag: Owned> = tree.Node<Tag>
pub type Display = tree.Display
pub type Range = runs.Range
pub type Origin = origins.Origin
pub type Refusal = refusals.Refusal
pub type Reason = refusals.Reason

// A document and its visible text. A view never changes, so a range that's found in its text can't
// go stale.
pub type View<Tag: Owned + Copy> {
  pub readonly nodes: List<Node<Tag>>,
  display_of: fn(Tag) -> Display,
  layout: Layout,
}

// Flattens a document. `display_of` says how an element with a given tag appears in the text.
pub fn View.new(take nodes: List<Node<Tag>>, take display_of: fn(Tag) -> Display) -> View<Tag> {
  layout = Layout.new(nodes, display_of)
  View { nodes, display_of, layout }
}

// The text that a reader sees.
pub fn View.text(self) -> Str { @layout.text }

// Says where the characters in a range came from, in order. The newline between two blocks comes
// from no node, and is left out.
pub fn View.origins(self, range: Range) -> List<Origin> fails Refusal {
  if refusals.to_read(@layout, range) is some(reason) { fail Refusal { range, reason } }
  origins.of_range(@layout, range)
}

// The tags of the elements along an origin's path, outermost first. Returns none if the path leads
// to no node of this view.
pub fn View.tags_along(self, path: [Int]) -> List<Tag>? { origins.tags_along(@nodes, path) }
