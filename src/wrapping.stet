// Rebuilds a tree with some spans of it inside new elements.
//
// Each list of siblings is cut into pieces, so that a mark takes in all of a piece or none of it.
// Neighbors that have the same mark then share a wrapper. Only text is ever cut, since cutting an
// element would repeat its id.

part proofs/wrapping

import ./layout { Layout }
import ./marks {
  Mark, Sweep, are_in_order, indexes_match_marks, marks_at, marks_for, nesting_order, ranges_at,
  stand_for, tag_indexes,
}
import ./runs { Range, Runs }
import ./tree { Node, Span, Styles }

import ./proofs/terms/items {
  Item, bare, between_edges, inside, items, items_of, same_items_read_the_same, text_items,
}
import ./proofs/terms/reading { visible_text }
import ./proofs/terms/tracing { is_traced, things }
import ./proofs/terms/wrapped { is_woven, is_wrapped }

// Puts each range in the tag that has the same index. `layout` is that of the nodes.
pub fn wrap<Tag: Owned + Copy>(
  nodes: [Node<Tag>],
  ranges: [Range],
  tags: [Tag],
  layout: Layout,
  styles: Styles<Tag>,
) -> List<Node<Tag>> {
  spec before = items(nodes, styles, [])

  proved require is_traced(layout.text, layout.runs.sources, things(before))
  proved require every range in ranges { layout.runs.is_whole(range) }
  proved require every tag in tags { styles.display(tag) is :inline }
  claim visible_text(result, styles) == visible_text(nodes, styles)
  claim identical(items(result, styles, tags), items(nodes, styles, tags))
  claim is_wrapped(
    items(result, styles, []),
    before,
    nesting_order(ranges),
    ranges,
    tags,
    layout.runs,
  )

  marks = marks_for(ranges, layout.runs)
  plan = Plan { marks, tags, runs: layout.runs, styles }
  wrapped = plan.apply(nodes)
  proof plan.wraps_ranges(wrapped, nodes, nesting_order(ranges), ranges, layout.text)
  proof same_items_read_the_same(wrapped, nodes, styles, tags)
  wrapped
}

// What to wrap in which tags, and what's known of the document.
data Plan<Tag: Owned + Copy> {
  marks: [Mark],
  tags: [Tag],
  runs: read Runs,
  styles: read Styles<Tag>,
}

fn Plan.apply(self, nodes: [Node<Tag>]) -> List<Node<Tag>> {
  proved require @has_inline_tags() and are_in_order(@marks)
  claim identical(@in_nodes(result), @in_nodes(nodes))
  claim @is_carried_out(result, nodes)

  var sweep = Sweep.new(@marks)
  @assemble(@cut_nodes(nodes, edit sweep), 0)
}

// A piece that is or holds a block is never wrapped, since a wrapper is inline.
type Presence = seen | unseen | block

// `wrappers` has the indexes of the marks that go around the node, outermost first. Only proofs
// see `goals`, which says what should end up enclosing each of its positions.
type Piece<Tag: Owned> {
  node: Node<Tag>,
  presence: Presence,
  wrappers: List<Int> = [],
  goals: ProofOnly<List<Goal<Tag>>>,
}

spec fn Plan.has_inline_tags(self) -> Bool {
  every tag in @tags { @styles.display(tag) is :inline }
}

// What nodes or pieces hold, apart from wrappers.
spec fn Plan.in_nodes(self, nodes: [Node<Tag>]) -> [Item<Tag>] { items(nodes, @styles, @tags) }
spec fn Plan.in_node(self, node: Node<Tag>) -> [Item<Tag>] { items_of(node, @styles, @tags) }

spec fn Plan.in_pieces(self, pieces: [Piece<Tag>]) -> [Item<Tag>] {
  pieces.flat_map(piece => @in_node(piece.node))
}

fn Plan.cut_nodes(self, nodes: [Node<Tag>], edit sweep: Sweep) -> List<Piece<Tag>> {
  proved require @has_inline_tags() and sweep.follows(@marks)
  claim identical(@in_pieces(result), @in_nodes(nodes))
  claim @is_cut(result, @all_in(nodes), old sweep, sweep)

  var pieces = List<Piece<Tag>>()
  for at, node in nodes {
    invariant identical(@in_pieces(pieces), @in_nodes(nodes[..at]))
    invariant @is_cut(pieces, @all_in(nodes[..at]), old sweep, sweep)

    proof @goals_in_two_parts(@all_in(nodes[..at]), @all_of(node), (old sweep).position)
    prove identical(@all_in(nodes[..at + 1]), @all_in(nodes[..at]) + @all_of(node))
    match node {
      :text(text) => pieces.append(@cut_text(text, edit sweep))
      :element(tag, children) => pieces.push(@element_piece(tag, children, edit sweep))
    }
  }

  pieces
}

fn Plan.cut_text(self, text: Str, edit sweep: Sweep) -> List<Piece<Tag>> {
  proved require sweep.follows(@marks)
  claim identical(@in_pieces(result), text_items<Tag>(text))
  claim @is_cut(result, text_items<Tag>(text), old sweep, sweep)

  var pieces = List<Piece<Tag>>(), done = 0
  loop {
    decreases text.size - done
    invariant 0 <= done <= text.size
      and identical(@in_pieces(pieces), text_items<Tag>(text.bytes[..done]))
    invariant @is_cut(pieces, text_items<Tag>(text.bytes[..done]), old sweep, sweep)

    size = sweep.steady_count(text.size - done, @marks)
    node = Node<Tag>.text(text[done..done + size])
    spec passed = text_items<Tag>(text.bytes[..done])
    prove identical(text_items<Tag>(text.bytes[..done + size]), passed + @all_of(node))
    proof @goals_in_two_parts(passed, @all_of(node), (old sweep).position)
    is_seen = @runs.shows_any(Span { start: sweep.position, end: sweep.position + size })
    pieces.push(@leaf_piece(node, is_seen, sweep))
    sweep.advance(size, @marks)
    done += size
    if done == text.size { return pieces }
  }
}

// The piece for some text or an element that's kept whole, which begins at the sweep's position.
fn Plan.leaf_piece(self, take node: Node<Tag>, is_seen: Bool, sweep: Sweep) -> Piece<Tag> {
  proved require every goal in @goals(@all_of(node), sweep.position) {
    if goal.is_seen { is_seen and goal.marks == sweep.covering }
  }

  proved require identical(@all_of(node), leaf_items(node, is_seen))
  claim identical(result.node, old node) and @is_ready(result)
  claim identical(result.goals, @goals(@all_of(old node), sweep.position))

  spec goals = @goals(leaf_items(node, is_seen), sweep.position)
  if is_seen {
    Piece { node, presence: :seen, wrappers: sweep.covering, goals: proof_only(goals) }
  } else {
    Piece { node, presence: :unseen, goals: proof_only(goals) }
  }
}

fn Plan.element_piece(self, tag: Tag, children: [Node<Tag>], edit sweep: Sweep) -> Piece<Tag> {
  proved require @has_inline_tags() and sweep.follows(@marks)
  claim identical(@in_node(result.node), @in_node(:element(tag, children)))
  claim sweep.follows(@marks)
    and sweep.position == (old sweep).position + @all_of(:element(tag, children)).size
  claim @is_ready(result)
  claim identical(result.goals, @goals(@all_of(:element(tag, children)), (old sweep).position))

  start = sweep.position
  display = @styles.display_of(tag)
  match display {
    :inline => {
      proof @goals_of_element(tag, @all_in(children), start)
      inner = @cut_nodes(children, edit sweep)
      @inline_piece(tag, inner, Span { start, end: sweep.position })
    }
    :block | :preformatted => {
      sweep.advance(1, @marks)
      pieces = @cut_nodes(children, edit sweep)
      spec goals = goals_inside(tag, @between_edge_goals(goals_of(pieces), start))
      inner = @assemble(pieces, 0)
      sweep.advance(1, @marks)
      proof @meet_in_block(tag, @all_in(inner), @all_in(children), start)
      Piece { node: :element(tag, inner), presence: :block, goals: proof_only(goals) }
    }
    :line_break | :stand_in(_) | :hidden => {
      is_hidden = display is :hidden | :stand_in("")
      piece = @leaf_piece(:element(tag, children), not is_hidden, sweep)
      sweep.advance(1, @marks)
      piece
    }
  }
}

// A mark that takes in all of an inline element and more goes around it, so that it can share a
// wrapper with its neighbors. The other marks stay inside, and so do those that nest in them.
fn Plan.inline_piece(self, tag: Tag, take inner: List<Piece<Tag>>, span: Span) -> Piece<Tag> {
  proved require @has_inline_tags() and @styles.display(tag) is :inline and @are_ready(inner, 0)
  claim @is_ready(result) and identical(result.goals, goals_inside(tag, goals_of(old inner)))
  claim result.node is :element(same_tag, children)
    and identical(same_tag, tag)
    and identical(@in_nodes(children), @in_pieces(old inner))

  var presence = Presence.unseen, wrappers = List<Int>()
  if inner.any(piece => piece.presence is :block) {
    presence = :block
  } else if inner.first_where(piece => piece.presence is :seen) is some(seen) {
    presence = :seen
    wrappers = @outer_wrappers(seen.wrappers, inner, span)
  }

  spec goals = goals_of(inner)
  proof @pieces_begin_with(inner, wrappers)
  children = @assemble(inner, wrappers.size)
  Piece {
    node: :element(tag, children),
    presence,
    wrappers,
    goals: proof_only(goals_inside(tag, goals)),
  }
}

// As many of the first candidates as surround a span, and are outermost on each piece that's seen.
fn Plan.outer_wrappers(self, candidates: [Int], pieces: [Piece<Tag>], span: Span) -> List<Int> {
  claim every piece in pieces {
    if piece.presence is :seen { result.is_prefix_of(piece.wrappers) }
  }

  count =
    candidates.find_where(index => not @marks[index].span.surrounds(span)) else candidates.size
  var outer = candidates[..count]
  for piece in pieces {
    if piece.presence is :seen { outer = common_prefix(outer, piece.wrappers) }
  }

  outer
}

// Makes nodes of the pieces. Their first `depth` wrappers are left to the caller.
fn Plan.assemble(self, take pieces: List<Piece<Tag>>, depth: Int) -> List<Node<Tag>> {
  proved require @has_inline_tags() and @are_ready(pieces, depth)
  claim identical(@in_nodes(result), @in_pieces(old pieces))
  claim @meet(@all_in(result), goals_of(old pieces), depth)

  bridge_unseen(edit pieces)
  @nest(pieces, depth)
}

// Gives unseen pieces the wrappers that are open on both sides of them. That way they neither cut a
// wrapper in two nor get one with nothing to show.
fn bridge_unseen<Tag: Owned>(edit pieces: [Piece<Tag>]) {
  claim is_bridged(pieces, old pieces)

  var previous: Int? = none
  for at in 0..pieces.size {
    invariant if previous is some(last) {
      0 <= last < at and every since in last + 1..at { (old pieces)[since].presence is :unseen }
    }

    if pieces[at].presence is :unseen { continue }
    if previous is some(before) {
      for between in before + 1..at {
        pieces[between].wrappers = common_prefix(pieces[before].wrappers, pieces[at].wrappers)
      }
    }

    previous = at
  }
}

fn common_prefix(left: [Int], right: [Int]) -> [Int] {
  claim result.is_prefix_of(left) and result.is_prefix_of(right)

  var size = 0
  while size < left.size and size < right.size and left[size] == right[size] { size += 1 }
  left[..size]
}

// Some siblings that are being put in wrappers. `open` has the marks whose wrappers may take more
// of them, outermost first. `levels` has the nodes outside those wrappers, and then each one's
// children.
type Nest<Tag: Owned> { open: List<Int>, levels: List<Level<Tag>> }

type Level<Tag: Owned> {
  nodes: List<Node<Tag>> = [],
  goals: ProofOnly<List<Goal<Tag>>> = proof_only([]),
}

// Puts the pieces in their wrappers, apart from the first `depth`, which they all share. It doesn't
// recurse, since wrappers nest as deep as the caller's ranges overlap.
fn Plan.nest(self, take pieces: List<Piece<Tag>>, depth: Int) -> List<Node<Tag>> {
  proved require @has_inline_tags() and @are_ready(pieces, depth)
  claim identical(@in_nodes(result), @in_pieces(old pieces))
  claim @meet(@all_in(result), goals_of(old pieces), depth)

  var nest = Nest<Tag> { open: [], levels: [Level<Tag> {}] }
  for at, piece in take pieces {
    invariant identical(@in_levels(nest.levels), @in_pieces((old pieces)[..at]))
    invariant identical(goals_in(nest.levels), goals_of((old pieces)[..at]))

    wanted = piece.wrappers[min(depth, piece.wrappers.size)..]
    @close_wrappers(edit nest, common_prefix(nest.open, wanted).size, depth)
    @open_wrappers(edit nest, wanted, depth)
    @add_innermost(edit nest, take piece.node, piece.goals, depth)
  }

  @close_wrappers(edit nest, 0, depth)
  nest.levels.remove(0).nodes
}

// Opens the wrappers that are wanted and aren't open yet.
fn Plan.open_wrappers(self, edit nest: Nest<Tag>, wanted: [Int], depth: Int) {
  proved require @is_nested(nest, depth) and nest.open.is_prefix_of(wanted)
  claim @is_nested(nest, depth) and nest.open == wanted and @hold_the_same(nest, old nest)

  nest.open.extend(wanted[nest.open.size..])
  nest.levels.grow_to(wanted.size + 1, Level<Tag> {})
}

// Closes all but the outermost `kept` wrappers.
fn Plan.close_wrappers(self, edit nest: Nest<Tag>, kept: Int, depth: Int) {
  proved require @has_inline_tags() and @is_nested(nest, depth) and 0 <= kept <= nest.open.size
  claim @is_nested(nest, depth) and nest.open == (old nest).open[..kept]
  claim @hold_the_same(nest, old nest)

  while nest.open.size > kept {
    mark_index = nest.open.remove(nest.open.size - 1)
    Level { nodes, goals } = nest.levels.remove(nest.levels.size - 1)
    tag = @tags[@marks[mark_index].tag_index]
    proof @meet_in_wrapper(mark_index, @all_in(nodes), goals, depth + nest.open.size)
    @add_innermost(edit nest, :element(tag, nodes), goals, depth)
  }
}

// Adds a node inside all the wrappers that are open.
fn Plan.add_innermost(
  self,
  edit nest: Nest<Tag>,
  take node: Node<Tag>,
  goals: ProofOnly<List<Goal<Tag>>>,
  depth: Int,
) {
  proved require @is_nested(nest, depth) and @fits(@all_of(node), goals, nest.open, depth)
  claim @is_nested(nest, depth) and nest.open == (old nest).open
  claim identical(@in_levels(nest.levels), @in_levels((old nest).levels) + @in_node(old node))
  claim identical(goals_in(nest.levels), goals_in((old nest).levels) + goals)

  edit level = nest.levels[nest.open.size]
  proof @meet_one_more(level.nodes, level.goals, node, goals, depth + nest.open.size)
  level.nodes.push(node)
  level.goals = proof_only(level.goals + goals)
}
