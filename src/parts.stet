// A tree that knows its sizes, so that it can be divided without walking what's far from the cut.

import ./tree { Node }

// `size` counts positions.
pub data Part<Tag: Owned> { size: Int, shape: Shape<Tag> }

// A line break, a stand-in or a hidden element is `:whole`. An element that's been taken off leaves
// its children `:loose`, so that they aren't moved again for each one around it that comes off.
pub type Shape<Tag: Owned> =
  | text(Text)
  | whole(Node<Tag>)
  | inline(Tag, List<Part<Tag>>)
  | block(Tag, List<Part<Tag>>)
  | loose(List<Part<Tag>>)

pub fn part_of<Tag: Owned>(take shape: Shape<Tag>) -> Part<Tag> {
  size = match shape {
    :text(text) => text.size
    :whole(_) => 1
    :inline(_, children) | :loose(children) => size_of(children)
    :block(_, children) => size_of(children) + 2
  }

  Part { size, shape }
}

pub fn size_of<Tag: Owned>(parts: [Part<Tag>]) -> Int { parts.sum(part => part.size) }

pub fn nodes_of<Tag: Owned>(take parts: List<Part<Tag>>) -> List<Node<Tag>> {
  var nodes = List<Node<Tag>>()
  add_nodes(edit nodes, parts)
  nodes
}

fn add_nodes<Tag: Owned>(edit nodes: List<Node<Tag>>, take parts: List<Part<Tag>>) {
  for part in take parts {
    match take part.shape {
      :text(text) => nodes.push(:text(text))
      :whole(node) => nodes.push(node)
      :inline(tag, children) | :block(tag, children) =>
        nodes.push(:element(tag, nodes_of(children)))
      :loose(children) => add_nodes(edit nodes, children)
    }
  }
}
