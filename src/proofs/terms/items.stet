// Defines a document as a flat list of what it holds and what encloses each part, for claims to
// refer to. None of this is compiled.

import ../../tree { Node, Styles }
import ./reading { Sign, signs, signs_of, text_signs, visible_text }

// There's one item for each position. `enclosing` is innermost first, and a block encloses its
// edges.
pub spec data Item<Tag: Owned> { content: Content<Tag>, enclosing: List<Tag> }
pub spec type Content<Tag: Owned> = byte(u8) | block_edge | shown(Node<Tag>) | hidden(Node<Tag>)

// An inline element whose tag is in `ignored` doesn't count as enclosing anything.
pub spec fn items<Tag: Owned>(
  nodes: [Node<Tag>],
  styles: Styles<Tag>,
  ignored: [Tag],
) -> [Item<Tag>] {
  nodes.flat_map(node => items_of(node, styles, ignored))
}

pub spec fn items_of<Tag: Owned>(
  node: Node<Tag>,
  styles: Styles<Tag>,
  ignored: [Tag],
) -> [Item<Tag>] {
  match node {
    :text(text) => text_items<Tag>(text)
    :element(tag, children) => match styles.display(tag) {
      :inline if ignored.any(each => identical(each, tag)) => items(children, styles, ignored)
      :inline => inside(tag, items(children, styles, ignored))
      :block | :preformatted => inside(tag, between_edges(items(children, styles, ignored)))
      :hidden | :stand_in("") => [bare<Tag>(:hidden(node))]
      :line_break | :stand_in(_) => [bare<Tag>(:shown(node))]
    }
  }
}

pub spec fn text_items<Tag: Owned>(text: [u8]) -> [Item<Tag>] {
  text.map(byte => bare<Tag>(:byte(byte)))
}

pub spec fn bare<Tag: Owned>(content: Content<Tag>) -> Item<Tag> { Item { content, enclosing: [] } }

pub spec fn between_edges<Tag: Owned>(inner: [Item<Tag>]) -> [Item<Tag>] {
  [bare<Tag>(:block_edge)] + inner + [bare<Tag>(:block_edge)]
}

pub spec fn inside<Tag: Owned>(tag: Tag, inner: [Item<Tag>]) -> [Item<Tag>] {
  inner.map(item => tagged(item, tag))
}

pub spec fn tagged<Tag: Owned>(item: Item<Tag>, tag: Tag) -> Item<Tag> {
  Item { content: item.content, enclosing: item.enclosing + [tag] }
}

pub spec fn has_no_block<Tag: Owned>(all: [Item<Tag>]) -> Bool {
  every item in all { item.content is not :block_edge }
}

// The two differ only in the inline elements that enclose them.
pub spec fn is_in_same_blocks<Tag: Owned>(
  left: Item<Tag>,
  right: Item<Tag>,
  styles: Styles<Tag>,
) -> Bool {
  identical(left.content, right.content)
    and identical(blocks(left.enclosing, styles), blocks(right.enclosing, styles))
}

pub spec fn are_in_same_blocks<Tag: Owned>(
  left: [Item<Tag>],
  right: [Item<Tag>],
  styles: Styles<Tag>,
) -> Bool {
  left.size == right.size
    and every at in 0..right.size { is_in_same_blocks(left[at], right[at], styles) }
}

pub spec fn blocks<Tag: Owned>(tags: [Tag], styles: Styles<Tag>) -> [Tag] {
  tags.filter(tag => styles.display(tag) is not :inline)
}

// Inline elements have no say in the visible text.
pub proof fn same_items_read_the_same<Tag: Owned>(
  left: [Node<Tag>],
  right: [Node<Tag>],
  styles: Styles<Tag>,
  ignored: [Tag],
) {
  require identical(items(left, styles, ignored), items(right, styles, ignored))
  claim visible_text(left, styles) == visible_text(right, styles)

  items_decide_signs(left, false, styles, ignored)
  items_decide_signs(right, false, styles, ignored)
}

pub proof fn same_blocks_read_the_same<Tag: Owned>(
  left: [Node<Tag>],
  right: [Node<Tag>],
  styles: Styles<Tag>,
) {
  require are_in_same_blocks(items(left, styles, []), items(right, styles, []), styles)
  claim visible_text(left, styles) == visible_text(right, styles)

  items_decide_signs(left, false, styles, [])
  items_decide_signs(right, false, styles, [])
  blocks_decide_signs(items(left, styles, []), items(right, styles, []), styles)
}

proof fn blocks_decide_signs<Tag: Owned>(
  left: [Item<Tag>],
  right: [Item<Tag>],
  styles: Styles<Tag>,
) {
  require are_in_same_blocks(left, right, styles)
  claim signs_from(left, false, styles) == signs_from(right, false, styles)

  if right.size > 0 {
    last = right.size - 1
    blocks_decide_signs(left[..last], right[..last], styles)
    prove left[last].enclosing.any(tag => styles.display(tag) is :preformatted)
      == blocks(left[last].enclosing, styles).any(tag => styles.display(tag) is :preformatted)
    prove right[last].enclosing.any(tag => styles.display(tag) is :preformatted)
      == blocks(right[last].enclosing, styles).any(tag => styles.display(tag) is :preformatted)
  }
}

spec fn signs_from<Tag: Owned>(
  all: [Item<Tag>],
  is_preformatted: Bool,
  styles: Styles<Tag>,
) -> [Sign] {
  all.flat_map(item => item_signs(item, is_preformatted, styles))
}

spec fn item_signs<Tag: Owned>(
  item: Item<Tag>,
  is_preformatted: Bool,
  styles: Styles<Tag>,
) -> [Sign] {
  match item.content {
    :byte(byte) => text_signs(
      [byte],
      is_preformatted or item.enclosing.any(tag => styles.display(tag) is :preformatted),
    )
    :block_edge => [Sign.block_edge]
    :shown(node) => signs_of(node, false, styles)
    :hidden(_) => []
  }
}

proof fn items_decide_signs<Tag: Owned>(
  nodes: [Node<Tag>],
  is_preformatted: Bool,
  styles: Styles<Tag>,
  ignored: [Tag],
) {
  claim signs(nodes, is_preformatted, styles)
    == signs_from(items(nodes, styles, ignored), is_preformatted, styles)

  prove every node in nodes {
    signs_of(node, is_preformatted, styles)
      == signs_from(items_of(node, styles, ignored), is_preformatted, styles)
  } by {
    items_decide_signs_of(node, is_preformatted, styles, ignored)
  }

  prove every count in 0..=nodes.size {
    signs(nodes[..count], is_preformatted, styles)
      == signs_from(items(nodes[..count], styles, ignored), is_preformatted, styles)
  }
}

proof fn items_decide_signs_of<Tag: Owned>(
  node: Node<Tag>,
  is_preformatted: Bool,
  styles: Styles<Tag>,
  ignored: [Tag],
) {
  claim signs_of(node, is_preformatted, styles)
    == signs_from(items_of(node, styles, ignored), is_preformatted, styles)

  match node {
    :text(text) => signs_from_text(text, is_preformatted, styles)
    :element(tag, children) => match styles.display(tag) {
      :inline => {
        items_decide_signs(children, is_preformatted, styles, ignored)
        signs_from_inside(tag, items(children, styles, ignored), is_preformatted, styles)
      }
      :block | :preformatted => {
        keeps_spaces = is_preformatted or styles.display(tag) is :preformatted
        inner = items(children, styles, ignored)
        items_decide_signs(children, keeps_spaces, styles, ignored)
        signs_from_edges(inner, keeps_spaces, styles)
        signs_from_inside(tag, between_edges(inner), is_preformatted, styles)
      }
      :line_break | :stand_in(_) | :hidden => {}
    }
  }
}

proof fn signs_from_edges<Tag: Owned>(
  inner: [Item<Tag>],
  is_preformatted: Bool,
  styles: Styles<Tag>,
) {
  claim signs_from(between_edges(inner), is_preformatted, styles)
    == [Sign.block_edge] + signs_from(inner, is_preformatted, styles) + [Sign.block_edge]
}

proof fn signs_from_text<Tag: Owned>(text: [u8], is_preformatted: Bool, styles: Styles<Tag>) {
  claim signs_from(text_items<Tag>(text), is_preformatted, styles)
    == text_signs(text, is_preformatted)
}

proof fn signs_from_inside<Tag: Owned>(
  tag: Tag,
  inner: [Item<Tag>],
  is_preformatted: Bool,
  styles: Styles<Tag>,
) {
  claim signs_from(inside(tag, inner), is_preformatted, styles)
    == signs_from(inner, is_preformatted or styles.display(tag) is :preformatted, styles)
}
