// Defines where a path leads in a document, for claims to refer to. None of this is compiled.

import ../../tree { Node, Styles }
import ./items { bare, items, items_of }
import ./tracing { Thing, things }

// A node's path, and an offset in its text. An element that's kept whole has just the offset 0.
pub spec data Address { path: List<Int>, offset: Int }

pub spec fn node_at<Tag: Owned>(nodes: [Node<Tag>], path: [Int]) -> Node<Tag>? {
  decreases path.size

  node = try nodes.get(try path.first())
  if path.size == 1 { return node }
  :element(_, children) = node else return none
  node_at(children, path[1..])
}

// Whether an address is that of a position among these nodes. The first `depth` steps of its path
// were taken to reach them.
pub spec fn leads_to<Tag: Owned>(
  address: Address,
  depth: Int,
  nodes: [Node<Tag>],
  position: Int,
  styles: Styles<Tag>,
) -> Bool {
  index = address.path.get(depth) else return false
  0 <= index < nodes.size
    and leads_into(
      address,
      depth + 1,
      nodes[index],
      position - items(nodes[..index], styles, []).size,
      styles,
    )
}

pub spec fn leads_into<Tag: Owned>(
  address: Address,
  depth: Int,
  node: Node<Tag>,
  position: Int,
  styles: Styles<Tag>,
) -> Bool {
  ends_here = depth == address.path.size and address.offset == position
  match node {
    :text(text) => ends_here and 0 <= position < text.size
    :element(tag, children) => match styles.display(tag) {
      :inline => leads_to(address, depth, children, position, styles)
      :block | :preformatted => leads_to(address, depth, children, position - 1, styles)
      :line_break | :stand_in(_) | :hidden => ends_here and position == 0
    }
  }
}

// Whether a node has this thing at an offset.
pub spec fn has_thing<Tag: Owned>(
  node: Node<Tag>,
  offset: Int,
  thing: Thing,
  styles: Styles<Tag>,
) -> Bool {
  match node {
    :text(text) => 0 <= offset < text.size and thing == :byte(text.bytes[offset])
    :element(_, _) =>
      offset == 0 and (thing is :hidden or (thing is :shown and is_shown_whole(node, styles)))
  }
}

// The node is a line break, or has a stand-in that isn't empty.
pub spec fn is_shown_whole<Tag: Owned>(node: Node<Tag>, styles: Styles<Tag>) -> Bool {
  identical(items_of(node, styles, []), [bare<Tag>(:shown(node))])
}

// A caller who follows a position's address finds what's at that position.
pub proof fn address_finds_thing<Tag: Owned>(
  address: Address,
  depth: Int,
  nodes: [Node<Tag>],
  position: Int,
  styles: Styles<Tag>,
) {
  require leads_to(address, depth, nodes, position, styles)
  claim 0 <= position < items(nodes, styles, []).size
  claim node_at(nodes, address.path[depth..]) is some(node)
    and has_thing(node, address.offset, things(items(nodes, styles, []))[position], styles)
  decreases address.path.size - depth

  index = address.path[depth]
  before = items(nodes[..index], styles, [])
  own = items_of(nodes[index], styles, [])
  if nodes[index] is :element(tag, children) {
    match styles.display(tag) {
      :inline => address_finds_thing(address, depth + 1, children, position - before.size, styles)
      :block | :preformatted =>
        address_finds_thing(address, depth + 1, children, position - before.size - 1, styles)
      :line_break | :stand_in(_) | :hidden => {}
    }
  }

  prove node_at(nodes, address.path[depth..]) is some(found)
    and has_thing(found, address.offset, things(own)[position - before.size], styles)
}
