// Rebuilds a tree with some spans of it replaced by text.

part proofs/splicing

import ./items { Item, bare, between_edges, inside, items, items_of, text_items }
import ./tree { Node, Span, Styles }

// Removes a span, and puts a text at the position `at` inside it. That's the span's first visible
// position, which comes after its start if it begins with the whitespace before a line break.
pub data Splice { span: Span, at: Int, text: Text }

// What the splices should make of some items, the first of which is at the position `start`.
pub spec fn spliced<Tag: Owned>(all: [Item<Tag>], start: Int, splices: [Splice]) -> [Item<Tag>] {
  last = all.last() else return []
  spliced(all[..all.size - 1], start, splices) + outcome(last, start + all.size - 1, splices)
}

// An item outside every span stays as it is. New text is enclosed as the item that it replaces was.
spec fn outcome<Tag: Owned>(item: Item<Tag>, position: Int, splices: [Splice]) -> [Item<Tag>] {
  if is_permanent(item) { return [item] }
  splice =
    splices.first_where(each => each.span.start <= position < each.span.end) else return [item]
  if position != splice.at { return [] }
  splice.text.bytes.map(byte => Item<Tag> { content: :byte(byte), enclosing: item.enclosing })
}

spec fn is_permanent<Tag: Owned>(item: Item<Tag>) -> Bool {
  item.content is :block_edge | :hidden(_)
}

// The blocks' edges and the hidden elements among some items.
pub spec fn skeleton<Tag: Owned>(all: [Item<Tag>]) -> [Item<Tag>] {
  all.filter(item => is_permanent(item))
}

pub fn apply<Tag: Owned + Copy>(
  nodes: [Node<Tag>],
  splices: [Splice],
  styles: Styles<Tag>,
) -> List<Node<Tag>> {
  require every splice in splices { 0 <= splice.span.start <= splice.at < splice.span.end }
  require every index in 1..splices.size {
    splices[index - 1].span.end <= splices[index].span.start
  }

  claim identical(items(result, styles, []), spliced(items(nodes, styles, []), 0, splices))
  claim identical(skeleton(items(result, styles, [])), skeleton(items(nodes, styles, [])))

  proof skeleton_survives(items(nodes, styles, []), splices)

  var cursor = Cursor {}
  splice_nodes(nodes, splices, edit cursor, styles)
}

// What becomes of one position.
type Fate = kept | replaced(Str) | removed

// `done` counts the splices that lie wholly before the position.
type Cursor { position: Int = 0, done: Int = 0 }

spec fn is_ordered(splices: [Splice]) -> Bool {
  every later, splice in splices {
    splice.span.start < splice.span.end
      and every earlier in 0..later { splices[earlier].span.end <= splice.span.start }
  }
}

spec fn Cursor.follows(self, splices: [Splice]) -> Bool {
  is_ordered(splices)
    and 0 <= @done <= splices.size
    and every index, splice in splices { (index < @done) == (splice.span.end <= @position) }
}

fn Cursor.advance(edit self, splices: [Splice]) -> Fate {
  proved require @follows(splices)
  claim @follows(splices) and @position == old @position + 1
  claim match splices.first_where(each => each.span.start <= old @position < each.span.end) {
    none => result is :kept
    some(found) if found.at == old @position => result is :replaced(text) and text == found.text
    some(_) => result is :removed
  }

  position = @position
  @position += 1
  splice = splices.get(@done) else return :kept
  if position < splice.span.start { return :kept }
  if @position == splice.span.end { @done += 1 }
  if position == splice.at { :replaced(splice.text) } else { :removed }
}

fn splice_nodes<Tag: Owned + Copy>(
  nodes: [Node<Tag>],
  splices: [Splice],
  edit cursor: Cursor,
  styles: Styles<Tag>,
) -> List<Node<Tag>> {
  proved require cursor.follows(splices)
  claim cursor.follows(splices)
    and cursor.position == (old cursor).position + items(nodes, styles, []).size
  claim identical(
    items(result, styles, []),
    spliced(items(nodes, styles, []), (old cursor).position, splices),
  )

  var rebuilt = List<Node<Tag>>()
  for at, node in nodes {
    invariant cursor.follows(splices)
      and cursor.position == (old cursor).position + items(nodes[..at], styles, []).size

    // The nodes that are rebuilt so far are what the splices should make of those that were read.
    invariant identical(
      items(rebuilt, styles, []),
      spliced(items(nodes[..at], styles, []), (old cursor).position, splices),
    )

    proof splice_in_two_parts(
      items(nodes[..at], styles, []),
      items_of(node, styles, []),
      (old cursor).position,
      splices,
    )

    if splice_node(node, splices, edit cursor, styles) is some(left) { rebuilt.push(left) }
  }

  rebuilt
}

spec fn items_if_any<Tag: Owned>(node: Node<Tag>?, styles: Styles<Tag>) -> [Item<Tag>] {
  if node is some(left) { items_of(left, styles, []) } else { [] }
}

// Returns none if nothing is left of the node.
fn splice_node<Tag: Owned + Copy>(
  node: Node<Tag>,
  splices: [Splice],
  edit cursor: Cursor,
  styles: Styles<Tag>,
) -> Node<Tag>? {
  proved require cursor.follows(splices)
  claim cursor.follows(splices)
    and cursor.position == (old cursor).position + items_of(node, styles, []).size
  claim identical(
    items_if_any(result, styles),
    spliced(items_of(node, styles, []), (old cursor).position, splices),
  )

  match node {
    :text("") => node
    :text(text) => splice_text<Tag>(text, splices, edit cursor)
    :element(tag, children) => match styles.display_of(tag) {
      :inline => {
        proof splice_inside(tag, items(children, styles, []), cursor.position, splices)
        left = splice_nodes(children, splices, edit cursor, styles)
        if left.is_empty() and not children.is_empty() { none } else { :element(tag, left) }
      }
      :block | :preformatted => {
        proof splice_inside_block(tag, items(children, styles, []), cursor.position, splices)
        _ = cursor.advance(splices)
        left = splice_nodes(children, splices, edit cursor, styles)
        _ = cursor.advance(splices)
        :element(tag, left)
      }
      :hidden | :stand_in("") => {
        _ = cursor.advance(splices)
        node
      }
      :line_break | :stand_in(_) => match cursor.advance(splices) {
        :kept => node
        :replaced(text) => text_node(text)
        :removed => none
      }
    }
  }
}

fn splice_text<Tag: Owned>(text: [u8], splices: [Splice], edit cursor: Cursor) -> Node<Tag>? {
  proved require cursor.follows(splices)
  claim cursor.follows(splices) and cursor.position == (old cursor).position + text.size
  claim match result {
    some(:text(left)) => identical(
      text_items<Tag>(left),
      spliced(text_items<Tag>(text), (old cursor).position, splices),
    )
    some(_) => false
    none => spliced(text_items<Tag>(text), (old cursor).position, splices).size == 0
  }

  var bytes = List<u8>()
  bytes.reserve(text.size)
  for at, byte in text {
    invariant cursor.follows(splices) and cursor.position == (old cursor).position + at
    invariant identical(
      text_items<Tag>(bytes),
      spliced(text_items<Tag>(text[..at]), (old cursor).position, splices),
    )

    match cursor.advance(splices) {
      :kept => bytes.push(byte)
      :replaced(new_text) => bytes.extend(new_text)
      :removed => {}
    }
  }

  text_node(bytes.into_text() else panic("a splice covers whole characters"))
}

fn text_node<Tag: Owned>(take text: Text) -> Node<Tag>? {
  if text.is_empty() { none } else { :text(text) }
}
