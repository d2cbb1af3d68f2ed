// Builds a list of sibling nodes from what's kept of the old ones, and what's put among them.

import ./tree { Node, Styles }

import ./proofs/terms/items { Item, items, text_items }

// Text becomes part of the text node that it's put in. Nodes split that one, and stay as they are.
pub type Filling<Tag: Owned> = text(Str) | nodes([Node<Tag>])

pub spec fn Filling.all_items(self, styles: Styles<Tag>) -> [Item<Tag>] {
  match self {
    :text(text) => text_items<Tag>(text)
    :nodes(nodes) => items(nodes, styles, [])
  }
}

// `bytes` is the text node that's being written, which comes after `nodes`.
pub data Siblings<Tag: Owned + Copy> { nodes: List<Node<Tag>> = [], bytes: List<u8> = [] }

pub spec fn Siblings.all_items(self, styles: Styles<Tag>) -> [Item<Tag>] {
  items(@nodes, styles, []) + text_items<Tag>(@bytes)
}

pub fn Siblings.add(edit self, filling: Filling<Tag>) {
  claim every styles: Styles<Tag> {
    identical(@all_items(styles), (old self).all_items(styles) + filling.all_items(styles))
  }

  match filling {
    :text(text) => @bytes.extend(text)
    :nodes([]) => {}  // Text is only split where something goes in.
    :nodes(nodes) => {
      @end_text()
      @nodes.extend(nodes)
    }
  }
}

// Ends the text node that's being written, and drops it if it's empty.
pub fn Siblings.end_text(edit self) {
  claim @bytes.is_empty()
  claim every styles: Styles<Tag> { identical(@all_items(styles), (old self).all_items(styles)) }

  if @bytes.is_empty() { return }
  text = replace(edit @bytes, []).into_text() else panic("a splice keeps characters whole")
  @nodes.push(:text(text))
}
