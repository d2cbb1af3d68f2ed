// Rebuilds a tree with some spans of it inside new elements.
//
// Each list of siblings is cut into pieces, so that a mark takes in all of a piece or none of it.
// Neighbors that have the same mark then share a wrapper. Only text is ever cut, since cutting an
// element would repeat its id.

import ./items { Item, inside, items, items_of, text_items }
import ./marks { Mark, Sweep, are_in_order }
import ./runs { Runs }
import ./tree { Node, Span, Styles }

// What to wrap in which tags, and what's known of the document.
pub data Plan<Tag: Owned + Copy> {
  marks: [Mark],
  tags: [Tag],
  runs: read Runs,
  styles: read Styles<Tag>,
}

pub fn Plan.apply(self, nodes: [Node<Tag>]) -> List<Node<Tag>> {
  proved require @has_inline_tags() and are_in_order(@marks)
  claim identical(@in_nodes(result), @in_nodes(nodes))

  var sweep = Sweep.new(@marks)
  @assemble(@cut_nodes(nodes, edit sweep), 0)
}

// A piece that is or holds a block is never wrapped, since a wrapper is inline.
type Presence = seen | unseen | block

// `wrappers` has the indexes of the marks that go around the node, outermost first.
type Piece<Tag: Owned> { node: Node<Tag>, presence: Presence, wrappers: List<Int> = [] }

spec fn Plan.has_inline_tags(self) -> Bool {
  every tag in @tags { @styles.display_of(tag) is :inline }
}

// What nodes or pieces hold, apart from wrappers.
spec fn Plan.in_nodes(self, nodes: [Node<Tag>]) -> [Item<Tag>] { items(nodes, @styles, @tags) }
spec fn Plan.in_node(self, node: Node<Tag>) -> [Item<Tag>] { items_of(node, @styles, @tags) }

spec fn Plan.in_pieces(self, pieces: [Piece<Tag>]) -> [Item<Tag>] {
  pieces.flat_map(piece => @in_node(piece.node))
}

fn Plan.cut_nodes(self, nodes: [Node<Tag>], edit sweep: Sweep) -> List<Piece<Tag>> {
  proved require @has_inline_tags() and sweep.follows(@marks)
  claim sweep.follows(@marks)
  claim identical(@in_pieces(result), @in_nodes(nodes))

  var pieces = List<Piece<Tag>>()
  for at, node in nodes {
    invariant sweep.follows(@marks)
    invariant identical(@in_pieces(pieces), @in_nodes(nodes[..at]))

    match node {
      :text(text) => pieces.append(@cut_text(text, edit sweep))
      :element(tag, children) => pieces.push(@element_piece(tag, children, edit sweep))
    }
  }

  pieces
}

fn Plan.cut_text(self, text: Str, edit sweep: Sweep) -> List<Piece<Tag>> {
  proved require sweep.follows(@marks)
  claim sweep.follows(@marks)
  claim identical(@in_pieces(result), text_items<Tag>(text))

  var pieces = List<Piece<Tag>>(), done = 0
  loop {
    invariant sweep.follows(@marks)
    invariant 0 <= done <= text.size
      and identical(@in_pieces(pieces), text_items<Tag>(text.bytes[..done]))

    size = sweep.steady_count(text.size - done, @marks)
    node = Node<Tag>.text(text[done..done + size])
    if @runs.shows_any(Span { start: sweep.position, end: sweep.position + size }) {
      pieces.push(Piece { node, presence: :seen, wrappers: sweep.covering })
    } else {
      pieces.push(Piece { node, presence: :unseen })
    }

    sweep.advance(size, @marks)
    done += size
    if done == text.size { return pieces }
  }
}

fn Plan.element_piece(self, tag: Tag, children: [Node<Tag>], edit sweep: Sweep) -> Piece<Tag> {
  proved require @has_inline_tags() and sweep.follows(@marks)
  claim sweep.follows(@marks)
  claim identical(@in_node(result.node), @in_node(:element(tag, children)))

  match @styles.display_of(tag) {
    :inline => {
      start = sweep.position
      inner = @cut_nodes(children, edit sweep)
      @inline_piece(tag, inner, Span { start, end: sweep.position })
    }
    :block | :preformatted => {
      sweep.advance(1, @marks)
      inner = @cut_nodes(children, edit sweep)
      sweep.advance(1, @marks)
      Piece { node: :element(tag, @assemble(inner, 0)), presence: :block }
    }
    :hidden | :stand_in("") => {
      sweep.advance(1, @marks)
      Piece { node: :element(tag, children), presence: :unseen }
    }
    :line_break | :stand_in(_) => {
      piece = Piece { node: :element(tag, children), presence: :seen, wrappers: sweep.covering }
      sweep.advance(1, @marks)
      piece
    }
  }
}

// A mark that takes in all of an inline element and more goes around it, so that it can share a
// wrapper with its neighbors. The other marks stay inside, and so do those that nest in them.
fn Plan.inline_piece(self, tag: Tag, take inner: List<Piece<Tag>>, span: Span) -> Piece<Tag> {
  proved require @has_inline_tags()
  claim result.node is :element(same_tag, children)
    and identical(same_tag, tag)
    and identical(@in_nodes(children), @in_pieces(old inner))

  var presence = Presence.unseen, wrappers = List<Int>()
  if inner.any(piece => piece.presence is :block) {
    presence = :block
  } else if inner.first_where(piece => piece.presence is :seen) is some(seen) {
    presence = :seen
    wrappers = @outer_wrappers(seen.wrappers, inner, span)
  }

  Piece { node: :element(tag, @assemble(inner, wrappers.size)), presence, wrappers }
}

// As many of the first candidates as surround a span, and are outermost on each piece that's seen.
fn Plan.outer_wrappers(self, candidates: [Int], pieces: [Piece<Tag>], span: Span) -> List<Int> {
  count =
    candidates.find_where(index => not @marks[index].span.surrounds(span)) else candidates.size
  var outer = candidates[..count]
  for piece in pieces {
    if piece.presence is :seen { outer = common_prefix(outer, piece.wrappers) }
  }

  outer
}

// Makes nodes of the pieces. Their first `depth` wrappers are left to the caller.
fn Plan.assemble(self, take pieces: List<Piece<Tag>>, depth: Int) -> List<Node<Tag>> {
  proved require @has_inline_tags()
  claim identical(@in_nodes(result), @in_pieces(old pieces))

  bridge_unseen(edit pieces)
  @nest(pieces, depth)
}

// Gives unseen pieces the wrappers that are open on both sides of them. That way they neither cut a
// wrapper in two nor get one with nothing to show.
fn bridge_unseen<Tag: Owned>(edit pieces: [Piece<Tag>]) {
  claim every at, piece in pieces { identical(piece.node, (old pieces)[at].node) }

  var previous: Int? = none
  for at in 0..pieces.size {
    if pieces[at].presence is :unseen { continue }
    if previous is some(before) {
      for between in before + 1..at {
        pieces[between].wrappers = common_prefix(pieces[before].wrappers, pieces[at].wrappers)
      }
    }

    previous = at
  }
}

fn common_prefix(left: [Int], right: [Int]) -> [Int] {
  var size = 0
  while size < left.size and size < right.size and left[size] == right[size] { size += 1 }
  left[..size]
}

// Puts the pieces in their wrappers, apart from the first `depth`, which they all share.
fn Plan.nest(self, take pieces: List<Piece<Tag>>, depth: Int) -> List<Node<Tag>> {
  proved require @has_inline_tags()
  claim identical(@in_nodes(result), @in_pieces(old pieces))

  var nodes = List<Node<Tag>>(), group = List<Piece<Tag>>(), open: Int? = none
  for at, piece in take pieces {
    invariant identical(@in_nodes(nodes) + @in_pieces(group), @in_pieces((old pieces)[..at]))
    invariant open is not none or group.is_empty()

    wanted: Int? = piece.wrappers.get(depth)
    if open is some(index) and wanted != open {
      // allow(may-not-terminate): each call is one wrapper deeper, and a piece has only so many.
      nodes.push(@wrapper(index, @nest(replace(edit group, []), depth + 1)))
    }

    open = wanted
    if open is none { nodes.push(take piece.node) } else { group.push(piece) }
  }

  if open is some(index) { nodes.push(@wrapper(index, @nest(group, depth + 1))) }

  nodes
}

fn Plan.wrapper(self, mark_index: Int, take children: List<Node<Tag>>) -> Node<Tag> {
  proved require @has_inline_tags()
  claim identical(@in_node(result), @in_nodes(old children))

  :element(@tags[@marks[mark_index].tag_index], children)
}
