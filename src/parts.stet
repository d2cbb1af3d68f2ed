// A tree that knows its sizes, so that it can be divided without walking what's far from the cut.

import ./items { Item, between_edges, inside, items, items_of, text_items }
import ./tree { Node, Styles }

// `size` counts positions.
pub data Part<Tag: Owned> { size: Int, shape: Shape<Tag> }

// A line break, a stand-in or a hidden element is `:whole`. An element that's been taken off leaves
// its children `:loose`, so that they aren't moved again for each one around it that comes off.
pub type Shape<Tag: Owned> =
  | text(Text)
  | whole(Node<Tag>)
  | inline(Tag, List<Part<Tag>>)
  | block(Tag, List<Part<Tag>>)
  | loose(List<Part<Tag>>)

pub spec fn items_in<Tag: Owned>(parts: [Part<Tag>], styles: Styles<Tag>) -> [Item<Tag>] {
  parts.flat_map(part => shape_items(part.shape, styles))
}

pub spec fn shape_items<Tag: Owned>(shape: Shape<Tag>, styles: Styles<Tag>) -> [Item<Tag>] {
  match shape {
    :text(text) => text_items<Tag>(text)
    :whole(node) => items_of(node, styles, [])
    :inline(tag, children) => inside(tag, items_in(children, styles))
    :block(tag, children) => inside(tag, between_edges(items_in(children, styles)))
    :loose(children) => items_in(children, styles)
  }
}

// At every depth, each part has its true size, and the shape that its tag's display calls for.
pub spec fn are_sound<Tag: Owned>(parts: [Part<Tag>], styles: Styles<Tag>) -> Bool {
  every part in parts {
    is_sound(part.shape, styles) and part.size == shape_items(part.shape, styles).size
  }
}

pub spec fn is_sound<Tag: Owned>(shape: Shape<Tag>, styles: Styles<Tag>) -> Bool {
  match shape {
    :text(_) => true
    :whole(node) => items_of(node, styles, []).size == 1
    :inline(tag, children) => styles.display(tag) is :inline and are_sound(children, styles)
    :block(tag, children) =>
      styles.display(tag) is :block | :preformatted and are_sound(children, styles)
    :loose(children) => are_sound(children, styles)
  }
}

pub fn part_of<Tag: Owned>(take shape: Shape<Tag>) -> Part<Tag> {
  claim identical(result.shape, old shape)
  claim every styles: Styles<Tag> {
    if is_sound(old shape, styles) { result.size == shape_items(old shape, styles).size }
  }

  size = match shape {
    :text(text) => text.size
    :whole(_) => 1
    :inline(_, children) | :loose(children) => size_of(children)
    :block(_, children) => size_of(children) + 2
  }

  Part { size, shape }
}

pub fn size_of<Tag: Owned>(parts: [Part<Tag>]) -> Int {
  claim every styles: Styles<Tag> {
    if are_sound(parts, styles) { result == items_in(parts, styles).size }
  }

  parts.sum(part => part.size)
}

pub fn nodes_of<Tag: Owned>(take parts: List<Part<Tag>>) -> List<Node<Tag>> {
  claim every styles: Styles<Tag> {
    if are_sound(old parts, styles) {
      identical(items(result, styles, []), items_in(old parts, styles))
    }
  }

  var nodes = List<Node<Tag>>()

  // allow(may-not-terminate): it goes down the parts, and proved.stet proves that it ends.
  add_nodes(edit nodes, parts)
  nodes
}

fn add_nodes<Tag: Owned>(edit nodes: List<Node<Tag>>, take parts: List<Part<Tag>>) {
  claim every styles: Styles<Tag> {
    if are_sound(old parts, styles) {
      identical(
        items(nodes, styles, []),
        items(old nodes, styles, []) + items_in(old parts, styles),
      )
    }
  }

  for at, part in take parts {
    invariant every styles: Styles<Tag> {
      if are_sound(old parts, styles) {
        identical(
          items(nodes, styles, []),
          items(old nodes, styles, []) + items_in((old parts)[..at], styles),
        )
      }
    }

    match take part.shape {
      :text(text) => nodes.push(:text(text))
      :whole(node) => nodes.push(node)
      :inline(tag, children) | :block(tag, children) =>
        nodes.push(:element(tag, nodes_of(children)))
      :loose(children) => add_nodes(edit nodes, children)
    }
  }
}
