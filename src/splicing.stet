// Rebuilds a tree with some spans of it replaced by text or nodes.

part proofs/splicing

import ./items { Item, bare, between_edges, inside, items, items_of, text_items }
import ./siblings { Filling, Siblings }
import ./tree { Node, Span, Styles }

// Removes a span, and puts a filling at the position `at` inside it. That's the span's first
// visible position, which comes after its start if it begins with the whitespace before a line
// break.
pub data Splice<Tag: Owned> { span: Span, at: Int, filling: Filling<Tag> }

// What the splices should make of some items, the first of which is at the position `start`.
pub spec fn spliced<Tag: Owned>(
  all: [Item<Tag>],
  start: Int,
  splices: [Splice<Tag>],
  styles: Styles<Tag>,
) -> [Item<Tag>] {
  last = all.last() else return []
  spliced(all[..all.size - 1], start, splices, styles)
    + outcome(last, start + all.size - 1, splices, styles)
}

// An item outside every span stays as it is. A filling is enclosed as the item that it replaces
// was.
spec fn outcome<Tag: Owned>(
  item: Item<Tag>,
  position: Int,
  splices: [Splice<Tag>],
  styles: Styles<Tag>,
) -> [Item<Tag>] {
  if is_permanent(item) { return [item] }
  splice =
    splices.first_where(each => each.span.start <= position < each.span.end) else return [item]
  if position != splice.at { return [] }
  splice.filling.all_items(styles)
    .map(new => Item { content: new.content, enclosing: new.enclosing + item.enclosing })
}

spec fn is_permanent<Tag: Owned>(item: Item<Tag>) -> Bool {
  item.content is :block_edge | :hidden(_)
}

// The blocks' edges and the hidden elements among some items.
pub spec fn skeleton<Tag: Owned>(all: [Item<Tag>]) -> [Item<Tag>] {
  all.filter(item => is_permanent(item))
}

pub fn apply<Tag: Owned + Copy>(
  nodes: [Node<Tag>],
  splices: [Splice<Tag>],
  styles: Styles<Tag>,
) -> List<Node<Tag>> {
  require every splice in splices { 0 <= splice.span.start <= splice.at < splice.span.end }
  require every index in 1..splices.size {
    splices[index - 1].span.end <= splices[index].span.start
  }

  claim identical(items(result, styles, []), spliced(items(nodes, styles, []), 0, splices, styles))
  claim if splices.all(splice => splice.filling is :text(_)) {
    identical(skeleton(items(result, styles, [])), skeleton(items(nodes, styles, [])))
  } by {
    skeleton_survives(items(nodes, styles, []), splices, styles)
  }

  var cursor = Cursor {}
  splice_nodes(nodes, splices, edit cursor, styles)
}

// What becomes of one position. One that's replaced has the index of its splice.
type Fate = kept | replaced(Int) | removed

// `done` counts the splices that lie wholly before the position.
type Cursor { position: Int = 0, done: Int = 0 }

spec fn is_ordered<Tag: Owned>(splices: [Splice<Tag>]) -> Bool {
  every later, splice in splices {
    splice.span.start < splice.span.end
      and every earlier in 0..later { splices[earlier].span.end <= splice.span.start }
  }
}

spec fn Cursor.follows<Tag: Owned>(self, splices: [Splice<Tag>]) -> Bool {
  is_ordered(splices)
    and 0 <= @done <= splices.size
    and every index, splice in splices { (index < @done) == (splice.span.end <= @position) }
}

fn Cursor.advance<Tag: Owned>(edit self, splices: [Splice<Tag>]) -> Fate {
  proved require @follows(splices)
  claim @follows(splices) and @position == old @position + 1
  claim match splices.first_where(each => each.span.start <= old @position < each.span.end) {
    none => result is :kept
    some(found) if found.at == old @position =>
      result is :replaced(index) and identical(splices.get(index), found)
    some(_) => result is :removed
  }

  position = @position
  @position += 1
  index = @done
  splice = splices.get(index) else return :kept
  if position < splice.span.start { return :kept }
  if @position == splice.span.end { @done += 1 }
  if position == splice.at { :replaced(index) } else { :removed }
}

fn splice_nodes<Tag: Owned + Copy>(
  nodes: [Node<Tag>],
  splices: [Splice<Tag>],
  edit cursor: Cursor,
  styles: Styles<Tag>,
) -> List<Node<Tag>> {
  proved require cursor.follows(splices)
  claim cursor.follows(splices)
    and cursor.position == (old cursor).position + items(nodes, styles, []).size
  claim identical(
    items(result, styles, []),
    spliced(items(nodes, styles, []), (old cursor).position, splices, styles),
  )

  var rebuilt = Siblings<Tag> {}
  for at, node in nodes {
    invariant cursor.follows(splices)
      and cursor.position == (old cursor).position + items(nodes[..at], styles, []).size

    // The nodes that are rebuilt so far are what the splices should make of those that were read.
    invariant identical(
      rebuilt.all_items(styles),
      spliced(items(nodes[..at], styles, []), (old cursor).position, splices, styles),
    )

    proof splice_in_two_parts(
      items(nodes[..at], styles, []),
      items_of(node, styles, []),
      (old cursor).position,
      splices,
      styles,
    )

    splice_node(node, splices, edit cursor, edit rebuilt, styles)
  }

  rebuilt.nodes
}

// Adds what's left of a node to its siblings, with all that's put in or beside it.
fn splice_node<Tag: Owned + Copy>(
  node: Node<Tag>,
  splices: [Splice<Tag>],
  edit cursor: Cursor,
  edit rebuilt: Siblings<Tag>,
  styles: Styles<Tag>,
) {
  proved require cursor.follows(splices) and rebuilt.bytes.is_empty()
  claim cursor.follows(splices)
    and cursor.position == (old cursor).position + items_of(node, styles, []).size
  claim rebuilt.bytes.is_empty()
  claim identical(
    rebuilt.all_items(styles),
    (old rebuilt).all_items(styles)
      + spliced(items_of(node, styles, []), (old cursor).position, splices, styles),
  )

  match node {
    :text("") => rebuilt.nodes.push(node)
    :text(text) => splice_text(text, splices, edit cursor, edit rebuilt)
    :element(tag, children) => match styles.display_of(tag) {
      :inline => {
        proof splice_inside(tag, items(children, styles, []), cursor.position, splices, styles)
        left = splice_nodes(children, splices, edit cursor, styles)
        if children.is_empty() or not left.is_empty() { rebuilt.nodes.push(:element(tag, left)) }
      }
      :block | :preformatted => {
        proof splice_inside_block(
          tag,
          items(children, styles, []),
          cursor.position,
          splices,
          styles,
        )
        _ = cursor.advance(splices)
        left = splice_nodes(children, splices, edit cursor, styles)
        _ = cursor.advance(splices)
        rebuilt.nodes.push(:element(tag, left))
      }
      :hidden | :stand_in("") => {
        _ = cursor.advance(splices)
        rebuilt.nodes.push(node)
      }
      :line_break | :stand_in(_) => match cursor.advance(splices) {
        :kept => rebuilt.nodes.push(node)
        :replaced(index) => rebuilt.add(splices[index].filling)
        :removed => {}
      }
    }
  }

  rebuilt.end_text()
}

fn splice_text<Tag: Owned + Copy>(
  text: [u8],
  splices: [Splice<Tag>],
  edit cursor: Cursor,
  edit rebuilt: Siblings<Tag>,
) {
  proved require cursor.follows(splices)
  claim cursor.follows(splices) and cursor.position == (old cursor).position + text.size
  claim every styles: Styles<Tag> {
    identical(
      rebuilt.all_items(styles),
      (old rebuilt).all_items(styles)
        + spliced(text_items<Tag>(text), (old cursor).position, splices, styles),
    )
  }

  rebuilt.bytes.reserve(text.size)
  for at, byte in text {
    invariant cursor.follows(splices) and cursor.position == (old cursor).position + at
    invariant every styles: Styles<Tag> {
      identical(
        rebuilt.all_items(styles),
        (old rebuilt).all_items(styles)
          + spliced(text_items<Tag>(text[..at]), (old cursor).position, splices, styles),
      )
    }

    match cursor.advance(splices) {
      :kept => rebuilt.bytes.push(byte)
      :replaced(index) => rebuilt.add(splices[index].filling)
      :removed => {}
    }
  }
}
