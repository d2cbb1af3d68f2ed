// A plain text view of a marked-up tree, which maps back to the tree's nodes.

pub module

import ./src/layout { Layout }
import ./src/tree

pub type Node<Tag: Owned> = tree.Node<Tag>
pub type Display = tree.Display

// A document and its visible text. A view never changes, so a range that's found in its text can't
// go stale.
pub type View<Tag: Owned + Copy> {
  pub readonly nodes: List<Node<Tag>>,
  display_of: fn(Tag) -> Display,
  layout: Layout,
}

// Flattens a document. `display_of` says how an element with a given tag appears in the text.
pub fn View.new(take nodes: List<Node<Tag>>, take display_of: fn(Tag) -> Display) -> View<Tag> {
  layout = Layout.new(nodes, display_of)
  View { nodes, display_of, layout }
}

// The text that a reader sees.
pub fn View.text(self) -> Str { @layout.text }
