// The terms and lemmas for proving that each character loses just the tags of its ranges.

part of unwrapping

pub spec fn Plan.in_nodes(self, nodes: [Node<Tag>]) -> [Item<Tag>] { items(nodes, @styles, []) }

// The items begin at the position `start`.
pub spec fn Plan.is_carried_out(self, after: [Item<Tag>], before: [Item<Tag>], start: Int) -> Bool {
  after.size == before.size
    and every at, item in before { @is_stripped(after[at], item, start + at) }
}

spec fn Plan.is_stripped(self, after: Item<Tag>, before: Item<Tag>, position: Int) -> Bool {
  opaque

  is_in_same_blocks(after, before, @styles)
    and if before.content is not :block_edge and @runs.shows(position) {
      are_same_elements(after.enclosing, @tags_kept(before.enclosing, position), @styles)
    }
}

spec fn Plan.tags_kept(self, own: [Tag], position: Int) -> [Tag] {
  own.filter(tag => not (@styles.display(tag) is :inline and @removals.take_off(tag, position)))
}

proof fn Plan.carry_out_in_two_parts(
  self,
  done: [Item<Tag>],
  first: [Item<Tag>],
  more: [Item<Tag>],
  second: [Item<Tag>],
  start: Int,
) {
  require @is_carried_out(done, first, start), @is_carried_out(more, second, start + first.size)
  claim @is_carried_out(done + more, first + second, start)
}

proof fn Plan.add_outermost(self, found: [Tag], wanted: [Tag], tag: Tag) {
  claim if are_same_elements(found, wanted, @styles) {
    are_same_elements(found + [tag], wanted + [tag], @styles)
  }
}

// An inline tag may go anywhere among elements that include a block.
proof fn Plan.add_in_block(self, moved: [Tag], found: [Tag], wanted: [Tag], tag: Tag) {
  require @styles.display(tag) is :inline, is_permutation(found, wanted)
  require is_permutation(moved, found + [tag]),
    any each in found { @styles.display(each) is not :inline }
  claim are_same_elements(moved, wanted + [tag], @styles)

  prove any each in wanted { @styles.display(each) is not :inline }
  prove identical((wanted + [tag])[wanted.size], tag)
}

proof fn Plan.carry_out_in_block(
  self,
  tag: Tag,
  after: [Item<Tag>],
  before: [Item<Tag>],
  start: Int,
) {
  spec now = inside(tag, between_edges(after))
  spec was = inside(tag, between_edges(before))

  require @is_carried_out(after, before, start + 1), @styles.display(tag) is not :inline

  claim @is_carried_out(now, was, start)

  prove every at in 1..=before.size { @is_stripped(now[at], was[at], start + at) } by {
    prove @is_stripped(after[at - 1], before[at - 1], start + at)
    @add_outermost(after[at - 1].enclosing, @tags_kept(before[at - 1].enclosing, start + at), tag)
  }
}

// `inner` is the element's children once they're unwrapped, and `before` is what they were.
proof fn Plan.carry_out_inline(
  self,
  tag: Tag,
  after: [Item<Tag>],
  inner: [Item<Tag>],
  before: [Item<Tag>],
  start: Int,
  kept: [Span],
) {
  spec narrowing = Narrowing { tag, runs: @runs, styles: @styles }

  require @styles.display(tag) is :inline, @is_carried_out(inner, before, start)
  require narrowing.is_narrowed(after, inner, start, kept)
  require every position in start..start + before.size {
    any_has(kept, position) != @removals.take_off(tag, position)
  }

  claim @is_carried_out(after, inside(tag, before), start)

  prove every at, item in before {
    @is_stripped(after[at], inside(tag, before)[at], start + at)
  } by {
    wanted = @tags_kept(item.enclosing, start + at)
    prove @is_stripped(inner[at], item, start + at)
    prove identical(
      @tags_kept(item.enclosing + [tag], start + at),
      if any_has(kept, start + at) { wanted + [tag] } else { wanted },
    )
    @add_outermost(inner[at].enclosing, wanted, tag)
    if is_permutation(inner[at].enclosing, wanted)
        and narrowing.is_tagged_in_block(after[at].enclosing, inner[at].enclosing) {
      @add_in_block(after[at].enclosing, inner[at].enclosing, wanted, tag)
    }
  }
}

// Restates what's carried out, which is about positions and marks, in terms of offsets and ranges.
pub proof fn Plan.unwraps_ranges(
  self,
  after: [Item<Tag>],
  before: [Item<Tag>],
  order: [Int],
  ranges: [Range],
  text: [u8],
) {
  require @is_carried_out(after, before, 0), is_traced(text, @runs.sources, things(before))
  require stand_for(@removals.marks, order, ranges, @runs),
    is_permutation(order, range_list(0, ranges.size))
  claim is_unwrapped(after, before, ranges, @removals.tags, @runs, @styles)
  claim are_in_same_blocks(after, before, @styles)

  prove every offset, source in @runs.sources {
    if source.kind is not :boundary {
      at = source.position
      0 <= at < before.size
        and are_same_elements(
          after[at].enclosing,
          tags_left(before[at].enclosing, offset, ranges, @removals.tags, @styles),
          @styles,
        )
    }
  } by {
    prove 0 <= source.position < before.size and before[source.position].content is not :block_edge
    prove @is_stripped(after[source.position], before[source.position], source.position)
    @marks_leave_the_same(before[source.position].enclosing, source.position, offset, order, ranges)
  }
}

proof fn Plan.marks_leave_the_same(
  self,
  own: [Tag],
  position: Int,
  offset: Int,
  order: [Int],
  ranges: [Range],
) {
  require tag_indexes_at(position, @removals.marks) == ranges_at(offset, order, ranges)
  require is_permutation(order, range_list(0, ranges.size))
  claim identical(
    @tags_kept(own, position),
    tags_left(own, offset, ranges, @removals.tags, @styles),
  )

  if own.last() is some(tag) {
    @marks_leave_the_same(own[..own.size - 1], position, offset, order, ranges)
    covering = ranges_at(offset, order, ranges)
    prove every index in 0..ranges.size { order.has(index) }
    prove every index, range in ranges {
      if range.start <= offset < range.end { covering.has(index) }
    }

    prove every mark in @removals.marks {
      if mark.span.has(position) { covering.has(mark.tag_index) }
    }

    is_covered = any index in covering { @removals.tags.get(index) is some(asked) and asked == tag }
    prove @removals.take_off(tag, position) == is_covered
    prove is_asked_off(tag, offset, ranges, @removals.tags) == is_covered
  }
}
