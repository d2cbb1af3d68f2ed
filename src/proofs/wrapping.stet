// The terms and lemmas for proving that each character gets just its wrappers, in order.

part of wrapping

// What should enclose one position: its own elements, and if it's seen, its marks' wrappers.
spec data Goal<Tag: Owned> { own: List<Tag>, is_seen: Bool, marks: List<Int> }

// The goals for some items, the first of which is at the position `start`.
spec fn Plan.goals(self, all: [Item<Tag>], start: Int) -> [Goal<Tag>] {
  claim result.size == all.size
  claim every at in 0..all.size { identical(result[at], @goal(all[at], start + at)) }

  last = all.last() else return []
  @goals(all[..all.size - 1], start) + [@goal(last, start + all.size - 1)]
}

spec fn Plan.goal(self, item: Item<Tag>, position: Int) -> Goal<Tag> {
  Goal {
    own: item.enclosing,
    is_seen: item.content is :byte(_) | :shown(_) and @runs.shows(position),
    marks: marks_at(position, @marks, @marks.size),
  }
}

spec fn goals_of<Tag: Owned>(pieces: [Piece<Tag>]) -> [Goal<Tag>] {
  pieces.flat_map(piece => piece.goals)
}

spec fn goals_inside<Tag: Owned>(tag: Tag, goals: [Goal<Tag>]) -> [Goal<Tag>] {
  goals.map(goal => Goal { own: goal.own + [tag], is_seen: goal.is_seen, marks: goal.marks })
}

spec fn Plan.between_edge_goals(self, inner: [Goal<Tag>], start: Int) -> [Goal<Tag>] {
  edge = bare<Tag>(:block_edge)
  [@goal(edge, start)] + inner + [@goal(edge, start + inner.size + 1)]
}

// A piece's goals can't be worked out from `items_of`, since the caller's `display_of` may panic.
spec fn leaf_items<Tag: Owned>(node: Node<Tag>, is_seen: Bool) -> [Item<Tag>] {
  if node is :text(text) { return text_items<Tag>(text) }
  [bare<Tag>(if is_seen { :shown(node) } else { :hidden(node) })]
}

// What nodes hold, with their wrappers.
spec fn Plan.all_in(self, nodes: [Node<Tag>]) -> [Item<Tag>] { items(nodes, @styles, []) }
spec fn Plan.all_of(self, node: Node<Tag>) -> [Item<Tag>] { items_of(node, @styles, []) }

spec fn Plan.is_carried_out(self, after: [Node<Tag>], before: [Node<Tag>]) -> Bool {
  @meet(@all_in(after), @goals(@all_in(before), 0), 0)
}

// The items meet their goals, apart from the outermost `depth` wrappers.
spec fn Plan.meet(self, all: [Item<Tag>], goals: [Goal<Tag>], depth: Int) -> Bool {
  opaque

  all.size == goals.size
    and every at in 0..goals.size { @meets(all[at].enclosing, goals[at], depth) }
}

spec fn Plan.meets(self, enclosing: [Tag], goal: Goal<Tag>, depth: Int) -> Bool {
  not goal.is_seen
    or (0 <= depth <= goal.marks.size
      and is_woven(enclosing, goal.own, tag_indexes(goal.marks[depth..], @marks), @tags))
}

spec fn begin_with<Tag: Owned>(goals: [Goal<Tag>], outer: [Int]) -> Bool {
  every goal in goals { not goal.is_seen or outer.is_prefix_of(goal.marks) }
}

spec fn have_mark<Tag: Owned>(goals: [Goal<Tag>], depth: Int, mark_index: Int) -> Bool {
  every goal in goals {
    not goal.is_seen or (0 <= depth < goal.marks.size and goal.marks[depth] == mark_index)
  }
}

spec fn are_unseen<Tag: Owned>(goals: [Goal<Tag>]) -> Bool {
  every goal in goals { not goal.is_seen }
}

// A piece will meet its goals once it's in its wrappers.
spec fn Plan.is_ready(self, piece: Piece<Tag>) -> Bool {
  @meet(@all_of(piece.node), piece.goals, piece.wrappers.size)
    and begin_with(piece.goals, piece.wrappers)
    and (piece.presence is not :unseen or are_unseen(piece.goals))
}

spec fn Plan.are_ready(self, pieces: [Piece<Tag>], depth: Int) -> Bool {
  depth >= 0 and every piece in pieces {
    @is_ready(piece) and (piece.presence is :unseen or piece.wrappers.size >= depth)
  }
}

// The pieces are ready, and stand for the items that a sweep passed.
spec fn Plan.is_cut(
  self,
  pieces: [Piece<Tag>],
  all: [Item<Tag>],
  before: Sweep,
  after: Sweep,
) -> Bool {
  after.follows(@marks)
    and after.position == before.position + all.size
    and @are_ready(pieces, 0)
    and identical(goals_of(pieces), @goals(all, before.position))
}

// The items will meet their goals once they're in these wrappers, and `depth` more around those.
spec fn Plan.fits(self, all: [Item<Tag>], goals: [Goal<Tag>], open: [Int], depth: Int) -> Bool {
  @meet(all, goals, depth + open.size)
    and every at, mark_index in open { have_mark(goals, depth + at, mark_index) }
}

spec fn Plan.is_nested(self, nest: Nest<Tag>, depth: Int) -> Bool {
  nest.levels.size == nest.open.size + 1 and every at, level in nest.levels {
    @fits(@all_in(level.nodes), level.goals, nest.open[..at], depth)
  }
}

spec fn Plan.hold_the_same(self, left: Nest<Tag>, right: Nest<Tag>) -> Bool {
  identical(@in_levels(left.levels), @in_levels(right.levels))
    and identical(goals_in(left.levels), goals_in(right.levels))
}

spec fn Plan.in_levels(self, levels: [Level<Tag>]) -> [Item<Tag>] {
  levels.flat_map(level => @in_nodes(level.nodes))
}

spec fn goals_in<Tag: Owned>(levels: [Level<Tag>]) -> [Goal<Tag>] {
  levels.flat_map(level => level.goals)
}

// Only the wrappers of unseen pieces differ.
spec fn is_bridged<Tag: Owned>(after: [Piece<Tag>], before: [Piece<Tag>]) -> Bool {
  after.size == before.size and every at, piece in after {
    identical(piece.node, before[at].node)
      and identical(piece.goals, before[at].goals)
      and piece.presence == before[at].presence
      and (piece.presence is :unseen or piece.wrappers == before[at].wrappers)
  }
}

proof fn Plan.goals_in_two_parts(self, first: [Item<Tag>], second: [Item<Tag>], start: Int) {
  claim identical(
    @goals(first + second, start),
    @goals(first, start) + @goals(second, start + first.size),
  )
}

proof fn Plan.meet_one_more(
  self,
  nodes: [Node<Tag>],
  goals: [Goal<Tag>],
  node: Node<Tag>,
  more: [Goal<Tag>],
  depth: Int,
) {
  require @meet(@all_in(nodes), goals, depth), @meet(@all_of(node), more, depth)
  claim @meet(@all_in(nodes + [node]), goals + more, depth)
}

proof fn Plan.meet_inside(self, tag: Tag, all: [Item<Tag>], goals: [Goal<Tag>], depth: Int) {
  require @meet(all, goals, depth)
  claim @meet(inside(tag, all), goals_inside(tag, goals), depth)
}

proof fn Plan.meet_in_wrapper(
  self,
  mark_index: Int,
  all: [Item<Tag>],
  goals: [Goal<Tag>],
  depth: Int,
) {
  require 0 <= mark_index < @marks.size and 0 <= @marks[mark_index].tag_index < @tags.size
  require @meet(all, goals, depth + 1), have_mark(goals, depth, mark_index)
  claim @meet(inside(@tags[@marks[mark_index].tag_index], all), goals, depth)
}

proof fn Plan.meet_in_block(self, tag: Tag, after: [Item<Tag>], before: [Item<Tag>], start: Int) {
  require @meet(after, @goals(before, start + 1), 0)
  claim @meet(
    inside(tag, between_edges(after)),
    @goals(inside(tag, between_edges(before)), start),
    0,
  )

  claim identical(
    @goals(inside(tag, between_edges(before)), start),
    goals_inside(tag, @between_edge_goals(@goals(before, start + 1), start)),
  )

  prove identical(
    @goals(between_edges(before), start),
    @between_edge_goals(@goals(before, start + 1), start),
  )

  @meet_inside(tag, between_edges(after), @goals(between_edges(before), start), 0)
  @goals_of_element(tag, between_edges(before), start)
}

proof fn Plan.goals_of_element(self, tag: Tag, all: [Item<Tag>], start: Int) {
  claim identical(@goals(inside(tag, all), start), goals_inside(tag, @goals(all, start)))
}

proof fn Plan.pieces_begin_with(self, pieces: [Piece<Tag>], outer: [Int]) {
  require @are_ready(pieces, 0)
  require every piece in pieces {
    piece.presence is :unseen or outer.is_prefix_of(piece.wrappers)
  }

  claim begin_with(goals_of(pieces), outer)
  claim if pieces.all(piece => piece.presence is :unseen) { are_unseen(goals_of(pieces)) }

  if pieces.last() is some(last) {
    @pieces_begin_with(pieces[..pieces.size - 1], outer)
    prove begin_with(last.goals, outer)
  }
}

// Restates the goals, which are about positions and marks, in terms of offsets and ranges.
proof fn Plan.wraps_ranges(
  self,
  after: [Node<Tag>],
  before: [Node<Tag>],
  order: [Int],
  ranges: [Range],
  text: [u8],
) {
  require @is_carried_out(after, before), stand_for(@marks, order, ranges, @runs)
  require is_traced(text, @runs.sources, things(items(before, @styles, [])))
  claim is_wrapped(
    items(after, @styles, []),
    items(before, @styles, []),
    order,
    ranges,
    @tags,
    @runs,
  )

  was = @all_in(before)
  now = @all_in(after)
  prove every offset, source in @runs.sources {
    if source.kind is not :boundary {
      at = source.position
      0 <= at < was.size
        and is_woven(now[at].enclosing, was[at].enclosing, ranges_at(offset, order, ranges), @tags)
    }
  } by {
    indexes_match_marks(source.position, @marks, @marks.size)
  }
}
