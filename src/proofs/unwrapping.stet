// The terms and lemmas for proving that each character loses just the tags of its ranges.

part of unwrapping

spec fn Plan.in_nodes(self, nodes: [Node<Tag>]) -> [Item<Tag>] { items(nodes, @styles, []) }

// The items begin at the position `start`.
spec fn Plan.is_carried_out(self, after: [Item<Tag>], before: [Item<Tag>], start: Int) -> Bool {
  after.size == before.size
    and every at, item in before { @is_stripped(after[at], item, start + at) }
}

spec fn Plan.is_stripped(self, after: Item<Tag>, before: Item<Tag>, position: Int) -> Bool {
  opaque

  is_in_same_blocks(after, before, @styles)
    and has_no_more_between(after, before, [], @styles)
    and if @is_judged(before, position) {
      are_same_elements(after.enclosing, @tags_kept(before.enclosing, position), @styles)
    }
}

// Whether the claims say which inline elements enclose this item.
spec fn Plan.is_judged(self, item: Item<Tag>, position: Int) -> Bool {
  compare_soundly(@removals.tags) and item.content is not :block_edge and @runs.shows(position)
}

spec fn Plan.tags_kept(self, own: [Tag], position: Int) -> [Tag] {
  own.filter(tag => not (@styles.display(tag) is :inline and @removals.take_off(tag, position)))
}

// The nodes that have been added are what's left of these items.
spec fn Plan.has_added(
  self,
  nodes: [Node<Tag>],
  earlier: [Node<Tag>],
  before: [Item<Tag>],
  start: Int,
) -> Bool {
  all = @in_nodes(nodes)
  done = @in_nodes(earlier)
  done.size <= all.size
    and identical(all[..done.size], done)
    and @is_carried_out(all[done.size..], before, start)
}

spec fn Plan.are_parts_for(self, parts: [Part<Tag>], before: [Item<Tag>], start: Int) -> Bool {
  are_sound(parts, start, @runs, @styles)
    and @is_carried_out(items_in(parts, @styles), before, start)
    and if parts.all(part => part.is_intact) { identical(items_in(parts, @styles), before) }
}

spec fn Plan.is_part_for(self, part: Part<Tag>, before: [Item<Tag>], start: Int) -> Bool {
  aims = shape_items(part.shape, start, @styles)
  part.span.start == start
    and is_sound(part.shape, part.span, @runs, @styles)
    and has_true_lead(part, @runs, @styles)
    and @is_carried_out(aims, before, start)
    and if part.is_intact { identical(aims, before) }
}

spec fn Plan.is_shape_for(self, shape: Shape<Tag>, span: Span, before: [Item<Tag>]) -> Bool {
  aims = shape_items(shape, span.start, @styles)
  is_sound(shape, span, @runs, @styles)
    and @is_carried_out(aims, before, span.start)
    and (if is_intact(shape, span) { identical(aims, before) })
    and if shape is :whole(_) { before.size == 1 and has_no_block(before) }
}

proof fn Plan.one_more_part(
  self,
  parts: [Part<Tag>],
  first: [Item<Tag>],
  next: Part<Tag>,
  second: [Item<Tag>],
  start: Int,
) {
  require @are_parts_for(parts, first, start), @is_part_for(next, second, start + first.size)
  claim @are_parts_for(parts + [next], first + second, start)
}

proof fn Plan.carry_out_in_two_parts(
  self,
  done: [Item<Tag>],
  first: [Item<Tag>],
  more: [Item<Tag>],
  second: [Item<Tag>],
  start: Int,
) {
  require @is_carried_out(done, first, start), @is_carried_out(more, second, start + first.size)
  claim @is_carried_out(done + more, first + second, start)
}

proof fn Plan.add_outermost(self, found: [Tag], wanted: [Tag], tag: Tag) {
  claim if are_same_elements(found, wanted, @styles) {
    are_same_elements(found + [tag], wanted + [tag], @styles)
  }
}

proof fn Plan.carry_out_in_block(
  self,
  tag: Tag,
  after: [Item<Tag>],
  before: [Item<Tag>],
  start: Int,
) {
  spec now = inside(tag, between_edges(after))
  spec was = inside(tag, between_edges(before))

  require @is_carried_out(after, before, start + 1), @styles.display(tag) is not :inline

  claim @is_carried_out(now, was, start)

  prove every at, item in before {
    has_no_more_between(tagged(after[at], tag), tagged(item, tag), [], @styles)
  } by {
    prove @is_stripped(after[at], item, start + 1 + at)
    enclose_both(after[at], item, tag, @styles)
  }
}

// `inner` is the element's children once they're unwrapped, and `before` is what they were.
proof fn Plan.carry_out_inline(
  self,
  tag: Tag,
  inner: [Item<Tag>],
  before: [Item<Tag>],
  start: Int,
  kept: [Span],
) {
  spec after = inside_where(tag, kept, start, inner)

  require @styles.display(tag) is :inline, @is_carried_out(inner, before, start)
  require @removals.leave_just(kept, tag, start, start + before.size)

  claim @is_carried_out(after, inside(tag, before), start)

  prove every at, item in before {
    @is_stripped(after[at], inside(tag, before)[at], start + at)
  } by {
    @strip_inline(tag, inner[at], item, start + at, any_has(kept, start + at))
  }
}

proof fn Plan.strip_inline(
  self,
  tag: Tag,
  inner: Item<Tag>,
  before: Item<Tag>,
  position: Int,
  is_kept: Bool,
) {
  spec after = if is_kept or inner.content is :block_edge { tagged(inner, tag) } else { inner }

  require @styles.display(tag) is :inline, @is_stripped(inner, before, position)
  require if compare_soundly(@removals.tags) { is_kept != @removals.take_off(tag, position) }

  claim @is_stripped(after, tagged(before, tag), position)

  prove is_in_same_blocks(after, tagged(before, tag), @styles)
  enclose_both(inner, before, tag, @styles)
  if @is_judged(before, position) {
    wanted = @tags_kept(before.enclosing, position)
    prove identical(
      @tags_kept(before.enclosing + [tag], position),
      if is_kept { wanted + [tag] } else { wanted },
    )
    @add_outermost(inner.enclosing, wanted, tag)
  }
}

proof fn Plan.leave_unseen(self, all: [Item<Tag>], start: Int) {
  require every position in start..start + all.size { not @runs.shows(position) }
  claim @is_carried_out(all, all, start)
}

proof fn Plan.leave_bare(self, all: [Item<Tag>], start: Int) {
  require every item in all { item.enclosing.size == 0 }
  claim @is_carried_out(all, all, start)
}

proof fn Plan.carry_out_by_narrowing(
  self,
  after: [Item<Tag>],
  aims: [Item<Tag>],
  before: [Item<Tag>],
  start: Int,
) {
  require @narrowing().is_narrowed(after, aims, start), @is_carried_out(aims, before, start)
  claim @is_carried_out(after, before, start)
}

// Restates what's carried out, which is about positions and marks, in terms of offsets and ranges.
proof fn Plan.unwraps_ranges(
  self,
  after: [Item<Tag>],
  before: [Item<Tag>],
  order: [Int],
  ranges: [Range],
  text: [u8],
) {
  require @is_carried_out(after, before, 0), is_traced(text, @runs.sources, things(before))
  require stand_for(@removals.marks, order, ranges, @runs),
    is_permutation(order, range_list(0, ranges.size))
  claim if compare_soundly(@removals.tags) {
    is_unwrapped(after, before, ranges, @removals.tags, @runs, @styles)
  }

  claim are_in_same_blocks(after, before, @styles) and adds_none_between(after, before, [], @styles)

  prove every offset, source in @runs.sources {
    if compare_soundly(@removals.tags) and source.kind is not :boundary {
      at = source.position
      0 <= at < before.size
        and are_same_elements(
          after[at].enclosing,
          tags_left(before[at].enclosing, offset, ranges, @removals.tags, @styles),
          @styles,
        )
    }
  } by {
    @marks_leave_the_same(before[source.position].enclosing, source.position, offset, order, ranges)
  }
}

proof fn Plan.marks_leave_the_same(
  self,
  own: [Tag],
  position: Int,
  offset: Int,
  order: [Int],
  ranges: [Range],
) {
  require tag_indexes_at(position, @removals.marks) == ranges_at(offset, order, ranges)
  require is_permutation(order, range_list(0, ranges.size))
  claim identical(
    @tags_kept(own, position),
    tags_left(own, offset, ranges, @removals.tags, @styles),
  )

  if own.last() is some(tag) {
    @marks_leave_the_same(own[..own.size - 1], position, offset, order, ranges)
    covering = ranges_at(offset, order, ranges)
    prove every index in 0..ranges.size { order.has(index) }
    prove every index, range in ranges {
      if range.start <= offset < range.end { covering.has(index) }
    }

    is_covered = any index in covering { @removals.tags.get(index) is some(asked) and asked == tag }
    prove @removals.take_off(tag, position) == is_covered
  }
}
