// Rebuilds a tree with some spans of it removed, and text or nodes put in.

part proofs/splicing

import ./siblings { Filling, Siblings }
import ./tree { Node, Span, Styles }

import ./proofs/terms/items {
  Item, bare, between_edges, has_no_block, inside, items, items_of, text_items,
}

// Removes a span, which may be empty, and puts a filling before, after or instead of what's at the
// position `at`, inside the same elements. A span may begin before `at`, if it has the whitespace
// before a line break.
pub data Splice<Tag: Owned> { span: Span, at: Int, placement: Placement, filling: Filling<Tag> }

// At one position, fillings go in this order.
pub type Placement = before | instead | after

// What the splices should make of some items, the first of which is at the position `start`.
pub spec fn spliced<Tag: Owned>(
  all: [Item<Tag>],
  start: Int,
  splices: [Splice<Tag>],
  styles: Styles<Tag>,
) -> [Item<Tag>] {
  last = all.last() else return []
  spliced(all[..all.size - 1], start, splices, styles)
    + outcome(last, start + all.size - 1, splices, styles)
}

// An item outside every span stays as it is. A filling is enclosed as the item at its position was.
spec fn outcome<Tag: Owned>(
  item: Item<Tag>,
  position: Int,
  splices: [Splice<Tag>],
  styles: Styles<Tag>,
) -> [Item<Tag>] {
  if is_permanent(item) { return [item] }
  kept: [Item<Tag>] = if is_removed(position, splices) { [] } else { [item] }
  within(item.enclosing, fillings(placed_at(position, false, splices), styles))
    + kept
    + within(item.enclosing, fillings(placed_at(position, true, splices), styles))
}

spec fn is_removed<Tag: Owned>(position: Int, splices: [Splice<Tag>]) -> Bool {
  any splice in splices { splice.span.has(position) }
}

spec fn placed_at<Tag: Owned>(
  position: Int,
  is_after: Bool,
  splices: [Splice<Tag>],
) -> [Splice<Tag>] {
  splices.filter(splice => splice.is_placed_at(position, is_after))
}

spec fn Splice.is_placed_at(self, position: Int, is_after: Bool) -> Bool {
  @at == position and (@placement is :after) == is_after
}

spec fn fillings<Tag: Owned>(splices: [Splice<Tag>], styles: Styles<Tag>) -> [Item<Tag>] {
  splices.flat_map(splice => splice.filling.all_items(styles))
}

spec fn within<Tag: Owned>(enclosing: [Tag], inner: [Item<Tag>]) -> [Item<Tag>] {
  inner.map(item => Item { content: item.content, enclosing: item.enclosing + enclosing })
}

spec fn is_permanent<Tag: Owned>(item: Item<Tag>) -> Bool {
  item.content is :block_edge | :hidden(_)
}

// The blocks' edges and the hidden elements among some items.
pub spec fn skeleton<Tag: Owned>(all: [Item<Tag>]) -> [Item<Tag>] {
  all.filter(item => is_permanent(item))
}

pub spec fn block_edges<Tag: Owned>(all: [Item<Tag>]) -> [Item<Tag>] {
  all.filter(item => item.content is :block_edge)
}

// Each splice is at an item that `spliced` gives fillings to, so none is dropped.
pub spec fn all_arrive<Tag: Owned>(splices: [Splice<Tag>], all: [Item<Tag>]) -> Bool {
  every splice in splices { all.get(splice.at) is some(item) and not is_permanent(item) }
}

// The order that fillings go in. The sort is stable, so those that tie stay as they were listed.
pub fn in_tree_order<Tag: Owned>(take splices: List<Splice<Tag>>) -> List<Splice<Tag>> {
  claim is_permutation(result, old splices)

  splices.sort_by(splice => (splice.at, Int(splice.placement)))
  splices
}

pub fn apply<Tag: Owned + Copy>(
  nodes: [Node<Tag>],
  splices: [Splice<Tag>],
  styles: Styles<Tag>,
) -> List<Node<Tag>> {
  require every splice in splices { splice.is_sound() }
  require every index in 1..splices.size { splices[index - 1].may_precede(splices[index]) }

  claim identical(items(result, styles, []), spliced(items(nodes, styles, []), 0, splices, styles))
  claim if splices.all(splice => splice.filling is :text(_)) {
    identical(skeleton(items(result, styles, [])), skeleton(items(nodes, styles, [])))
  } by {
    skeleton_survives(items(nodes, styles, []), splices, styles)
  }

  claim if splices.all(splice => has_no_block(splice.filling.all_items(styles))) {
    identical(block_edges(items(result, styles, [])), block_edges(items(nodes, styles, [])))
  } by {
    blocks_survive(items(nodes, styles, []), splices, styles)
  }

  var cursor = Cursor {}
  splice_nodes(nodes, splices, edit cursor, styles)
}

fn Splice.is_sound(self) -> Bool {
  0 <= @at and (@placement is not :instead or 0 <= @span.start <= @at < @span.end)
}

// An insertion may remove whitespace that another splice does too. Replacements never overlap.
fn Splice.may_precede(self, next: Splice<Tag>) -> Bool {
  are_replacements = @placement is :instead and next.placement is :instead
  @is_in_order_with(next) and not (are_replacements and next.span.start < @span.end)
}

// Neither its span nor its filling comes after the next one's.
fn Splice.is_in_order_with(self, next: Splice<Tag>) -> Bool {
  if @at == next.at and @placement is :after and next.placement is not :after { return false }
  @at <= next.at and @span.start <= next.span.start
}

// The first `filled` splices have had their fillings passed, and the first `done` their spans.
type Cursor { position: Int = 0, filled: Int = 0, done: Int = 0 }

spec fn is_ordered<Tag: Owned>(splices: [Splice<Tag>]) -> Bool {
  every later, splice in splices {
    every earlier in 0..later { splices[earlier].is_in_order_with(splice) }
  }
}

spec fn Cursor.follows<Tag: Owned>(self, splices: [Splice<Tag>]) -> Bool {
  is_ordered(splices)
    and 0 <= @done <= splices.size
    and 0 <= @filled <= splices.size
    and (every index in 0..@done { splices[index].span.end <= @position })
    and every index, splice in splices { (index < @filled) == (splice.at < @position) }
}

// What becomes of one position, and the splices whose fillings go on each side of it.
type Fate<Tag: Owned> { before: [Splice<Tag>], is_kept: Bool, after: [Splice<Tag>] }

fn Cursor.advance<Tag: Owned>(edit self, splices: [Splice<Tag>]) -> Fate<Tag> {
  proved require @follows(splices)
  claim @follows(splices) and @position == old @position + 1
  claim result.is_kept == not is_removed(old @position, splices)
  claim identical(result.before, placed_at(old @position, false, splices))
  claim identical(result.after, placed_at(old @position, true, splices))

  is_in_span = @next_span(splices) is some(span) and span.start <= @position
  before = @pass_fillings(false, splices)
  after = @pass_fillings(true, splices)
  @position += 1
  Fate { before, is_kept: not is_in_span, after }
}

// Passes the splices whose fillings go on one side of the position, and returns them.
fn Cursor.pass_fillings<Tag: Owned>(
  edit self,
  is_after: Bool,
  splices: [Splice<Tag>],
) -> [Splice<Tag>] {
  proved require 0 <= @filled <= splices.size and is_ordered(splices)
  proved require every index, splice in splices {
    (index < @filled)
      == (splice.at < @position or (is_after and splice.is_placed_at(@position, false)))
  }

  claim 0 <= @filled <= splices.size
  claim every index, splice in splices {
    (index < @filled) == (index < old @filled or splice.is_placed_at(@position, is_after))
  }

  claim identical(result, placed_at(@position, is_after, splices))

  first = @filled
  while splices.get(@filled) is some(splice) and splice.at == @position {
    if (splice.placement is :after) != is_after { break }
    @filled += 1
  }

  proof placed_together(@position, is_after, splices, first, @filled)
  splices[first..@filled]
}

// The first span that doesn't lie wholly before the position.
fn Cursor.next_span<Tag: Owned>(edit self, splices: [Splice<Tag>]) -> Span? {
  proved require @follows(splices)
  claim @follows(splices)
  claim if result is some(span) { @position < span.end }
  claim every later: Int {
    if @position <= later and (if result is some(span) { later < span.end }) {
      is_removed(later, splices) == (result is some(next) and next.start <= later)
    }
  }

  while splices.get(@done) is some(splice) and splice.span.end <= @position { @done += 1 }
  splices.get(@done)?.span
}

// Some positions that get no filling, and are all kept or all removed.
type Stretch { size: Int, is_kept: Bool }

spec fn is_stretch<Tag: Owned>(
  start: Int,
  end: Int,
  is_kept: Bool,
  splices: [Splice<Tag>],
) -> Bool {
  (every splice in splices { not start <= splice.at < end })
    and every position in start..end { is_removed(position, splices) != is_kept }
}

// Passes a stretch of up to `limit` positions, which may be empty.
fn Cursor.pass_stretch<Tag: Owned>(edit self, limit: Int, splices: [Splice<Tag>]) -> Stretch {
  proved require @follows(splices) and limit >= 0
  claim @follows(splices) and 0 <= result.size <= limit and @position == old @position + result.size
  claim is_stretch(old @position, @position, result.is_kept, splices)

  var size = limit, is_kept = true
  if splices.get(@filled) is some(next) { size = min(size, next.at - @position) }
  if @next_span(splices) is some(span) {
    is_kept = @position < span.start
    edge = if is_kept { span.start } else { span.end }
    size = min(size, edge - @position)
  }

  @position += size
  Stretch { size, is_kept }
}

fn splice_nodes<Tag: Owned + Copy>(
  nodes: [Node<Tag>],
  splices: [Splice<Tag>],
  edit cursor: Cursor,
  styles: Styles<Tag>,
) -> List<Node<Tag>> {
  proved require cursor.follows(splices)
  claim cursor.follows(splices)
    and cursor.position == (old cursor).position + items(nodes, styles, []).size
  claim identical(
    items(result, styles, []),
    spliced(items(nodes, styles, []), (old cursor).position, splices, styles),
  )

  var rebuilt = Siblings<Tag> {}
  for at, node in nodes {
    invariant cursor.follows(splices)
      and cursor.position == (old cursor).position + items(nodes[..at], styles, []).size

    // The nodes that are rebuilt so far are what the splices should make of those that were read.
    invariant identical(
      rebuilt.all_items(styles),
      spliced(items(nodes[..at], styles, []), (old cursor).position, splices, styles),
    )

    proof splice_in_two_parts(
      items(nodes[..at], styles, []),
      items_of(node, styles, []),
      (old cursor).position,
      splices,
      styles,
    )

    splice_node(node, splices, edit cursor, edit rebuilt, styles)
  }

  rebuilt.nodes
}

// Adds what's left of a node to its siblings, with all that's put in or beside it.
fn splice_node<Tag: Owned + Copy>(
  node: Node<Tag>,
  splices: [Splice<Tag>],
  edit cursor: Cursor,
  edit rebuilt: Siblings<Tag>,
  styles: Styles<Tag>,
) {
  proved require cursor.follows(splices) and rebuilt.bytes.is_empty()
  claim cursor.follows(splices)
    and cursor.position == (old cursor).position + items_of(node, styles, []).size
  claim rebuilt.bytes.is_empty()
  claim identical(
    rebuilt.all_items(styles),
    (old rebuilt).all_items(styles)
      + spliced(items_of(node, styles, []), (old cursor).position, splices, styles),
  )

  match node {
    :text("") => rebuilt.nodes.push(node)
    :text(text) => splice_text(text, splices, edit cursor, edit rebuilt)
    :element(tag, children) => match styles.display_of(tag) {
      :inline => {
        proof splice_inside(tag, items(children, styles, []), cursor.position, splices, styles)
        left = splice_nodes(children, splices, edit cursor, styles)
        if children.is_empty() or not left.is_empty() { rebuilt.nodes.push(:element(tag, left)) }
      }
      :block | :preformatted => {
        proof splice_inside_block(
          tag,
          items(children, styles, []),
          cursor.position,
          splices,
          styles,
        )
        _ = cursor.advance(splices)
        left = splice_nodes(children, splices, edit cursor, styles)
        _ = cursor.advance(splices)
        rebuilt.nodes.push(:element(tag, left))
      }
      :hidden | :stand_in("") => {
        _ = cursor.advance(splices)
        rebuilt.nodes.push(node)
      }
      :line_break | :stand_in(_) => {
        fate = cursor.advance(splices)
        add_fillings(edit rebuilt, fate.before)
        rebuilt.end_text()
        if fate.is_kept { rebuilt.nodes.push(node) }
        add_fillings(edit rebuilt, fate.after)
      }
    }
  }

  rebuilt.end_text()
}

fn splice_text<Tag: Owned + Copy>(
  text: [u8],
  splices: [Splice<Tag>],
  edit cursor: Cursor,
  edit rebuilt: Siblings<Tag>,
) {
  proved require cursor.follows(splices)
  claim cursor.follows(splices) and cursor.position == (old cursor).position + text.size
  claim every styles: Styles<Tag> {
    identical(
      rebuilt.all_items(styles),
      (old rebuilt).all_items(styles)
        + spliced(text_items<Tag>(text), (old cursor).position, splices, styles),
    )
  }

  rebuilt.bytes.reserve(text.size)
  var done = 0
  while done < text.size {
    decreases text.size - done
    invariant 0 <= done <= text.size
    invariant cursor.follows(splices) and cursor.position == (old cursor).position + done
    invariant every styles: Styles<Tag> {
      identical(
        rebuilt.all_items(styles),
        (old rebuilt).all_items(styles)
          + spliced(text_items<Tag>(text[..done]), (old cursor).position, splices, styles),
      )
    }

    stretch = cursor.pass_stretch(text.size - done, splices)
    if stretch.is_kept { rebuilt.bytes.extend(text[done..done + stretch.size]) }
    proof splice_stretch(
      text,
      (old cursor).position,
      done,
      done + stretch.size,
      stretch.is_kept,
      splices,
    )
    done += stretch.size
    if stretch.size > 0 { continue }

    proof splice_one_byte(text, (old cursor).position, done, splices)
    fate = cursor.advance(splices)
    add_fillings(edit rebuilt, fate.before)
    if fate.is_kept { rebuilt.bytes.push(text[done]) }
    add_fillings(edit rebuilt, fate.after)
    done += 1
  }
}

fn add_fillings<Tag: Owned + Copy>(edit rebuilt: Siblings<Tag>, splices: [Splice<Tag>]) {
  claim every styles: Styles<Tag> {
    identical(
      rebuilt.all_items(styles),
      (old rebuilt).all_items(styles) + fillings(splices, styles),
    )
  }

  for splice in splices { rebuilt.add(splice.filling) }
}
