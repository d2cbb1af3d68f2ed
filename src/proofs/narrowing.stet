// The terms and lemmas for proving that a narrowed element encloses just what it should.

part of narrowing

// Each visible character in the kept spans has gained the tag, and the others have gained nothing.
pub spec fn Narrowing.is_narrowed(
  self,
  after: [Item<Tag>],
  before: [Item<Tag>],
  start: Int,
  kept: [Span],
) -> Bool {
  after.size == before.size and every at, item in before {
    @narrows(after[at], item, start + at, any_has(kept, start + at))
  }
}

pub spec fn Narrowing.narrows(
  self,
  after: Item<Tag>,
  before: Item<Tag>,
  position: Int,
  is_kept: Bool,
) -> Bool {
  if not is_in_same_blocks(after, before, @styles) { return false }
  if not @is_seen(before, position) { return true }
  if not is_kept { return identical(after.enclosing, before.enclosing) }
  identical(after.enclosing, before.enclosing + [@tag])
    or @is_tagged_in_block(after.enclosing, before.enclosing)
}

spec fn Narrowing.is_seen(self, item: Item<Tag>, position: Int) -> Bool {
  item.content is not :block_edge and @runs.shows(position)
}

pub spec fn Narrowing.is_tagged_in_block(self, after: [Tag], before: [Tag]) -> Bool {
  is_permutation(after, before + [@tag])
    and any tag in before { @styles.display(tag) is not :inline }
}

// An item, and which kind of group it's in.
spec data Sorted<Tag: Owned> { item: Item<Tag>, is_inside: Bool }

spec fn sorted<Tag: Owned>(all: [Item<Tag>], is_inside: Bool) -> [Sorted<Tag>] {
  all.map(item => Sorted { item, is_inside })
}

spec fn sorted_inside<Tag: Owned>(tag: Tag?, all: [Sorted<Tag>]) -> [Sorted<Tag>] {
  own = tag else return all
  all.map(each => Sorted { item: tagged(each.item, own), is_inside: each.is_inside })
}

spec fn Narrowing.once_enclosed(self, all: [Sorted<Tag>]) -> [Item<Tag>] {
  all.map(each => if each.is_inside { tagged(each.item, @tag) } else { each.item })
}

spec fn Narrowing.is_sorted(
  self,
  after: [Sorted<Tag>],
  before: [Item<Tag>],
  start: Int,
  kept: [Span],
) -> Bool {
  opaque

  after.size == before.size
    and every at, item in before { @is_placed(after[at], item, start + at, kept) }
}

// A kept character can only be in an outside group if the tag has already gone inside its block.
spec fn Narrowing.is_placed(
  self,
  after: Sorted<Tag>,
  before: Item<Tag>,
  position: Int,
  kept: [Span],
) -> Bool {
  is_in_same_blocks(after.item, before, @styles)
    and if @is_seen(before, position) {
      if after.is_inside == any_has(kept, position) {
        identical(after.item.enclosing, before.enclosing)
      } else {
        not after.is_inside and @is_tagged_in_block(after.item.enclosing, before.enclosing)
      }
    }
}

spec fn Narrowing.is_inline(self) -> Bool { @styles.display(@tag) is :inline }

pub spec fn Narrowing.can_divide(self, parts: [Part<Tag>], kept: [Span]) -> Bool {
  @is_inline() and are_sound(parts, @styles) and are_apart(kept)
}

pub spec fn Narrowing.in_parts(self, parts: [Part<Tag>]) -> [Item<Tag>] { items_in(parts, @styles) }

spec fn Narrowing.in_group(self, group: Group<Tag>) -> [Sorted<Tag>] {
  sorted(@in_parts(group.parts), group.is_inside)
}

spec fn Narrowing.in_groups(self, groups: [Group<Tag>]) -> [Sorted<Tag>] {
  groups.flat_map(group => @in_group(group))
}

spec fn Narrowing.are_sound(self, groups: [Group<Tag>]) -> Bool {
  every group in groups { are_sound(group.parts, @styles) }
}

spec fn Narrowing.are_groups_of(
  self,
  groups: [Group<Tag>],
  all: [Item<Tag>],
  start: Int,
  kept: [Span],
) -> Bool {
  @are_sound(groups) and @is_sorted(@in_groups(groups), all, start, kept)
}

// Two lists of spans have the same visible positions, from `start` up to `end`.
spec fn are_alike(left: [Span], right: [Span], start: Int, end: Int, runs: Runs) -> Bool {
  every position in start..end {
    if runs.shows(position) { any_has(left, position) == any_has(right, position) }
  }
}

proof fn Narrowing.narrow_all(self, all: [Item<Tag>], is_inside: Bool, start: Int, kept: [Span]) {
  require every position in start..start + all.size {
    if @runs.shows(position) { any_has(kept, position) == is_inside }
  }

  claim @is_sorted(sorted(all, is_inside), all, start, kept)
}

proof fn Narrowing.narrow_in_two_parts(
  self,
  done: [Sorted<Tag>],
  first: [Item<Tag>],
  more: [Sorted<Tag>],
  second: [Item<Tag>],
  start: Int,
  kept: [Span],
) {
  require @is_sorted(done, first, start, kept), @is_sorted(more, second, start + first.size, kept)
  claim @is_sorted(done + more, first + second, start, kept)
}

// The parts from `first` on can't be seen, so they may go in either kind of group.
proof fn Narrowing.pass_unseen(
  self,
  done: [Sorted<Tag>],
  parts: [Part<Tag>],
  first: Int,
  is_inside: Bool,
  start: Int,
  kept: [Span],
) {
  spec end = start + @in_parts(parts).size

  require 0 <= first <= parts.size, @is_sorted(done, @in_parts(parts[..first]), start, kept)
  require every position in end - @in_parts(parts[first..]).size..end { not @runs.shows(position) }

  claim @is_sorted(
    done + sorted(@in_parts(parts[first..]), is_inside),
    @in_parts(parts),
    start,
    kept,
  )
}

proof fn Narrowing.pass_text(
  self,
  done: [Sorted<Tag>],
  text: [u8],
  first: Int,
  end: Int,
  is_inside: Bool,
  start: Int,
  kept: [Span],
) {
  require 0 <= first <= end <= text.size,
    @is_sorted(done, text_items<Tag>(text[..first]), start, kept)
  require every position in start + first..start + end { any_has(kept, position) == is_inside }
  claim @is_sorted(
    done + sorted(text_items<Tag>(text[first..end]), is_inside),
    text_items<Tag>(text[..end]),
    start,
    kept,
  )
}

proof fn Narrowing.unseen_spans_are_ignored(
  self,
  after: [Sorted<Tag>],
  before: [Item<Tag>],
  start: Int,
  kept: [Span],
  all_kept: [Span],
) {
  require @is_sorted(after, before, start, kept),
    are_alike(kept, all_kept, start, start + before.size, @runs)
  claim @is_sorted(after, before, start, all_kept)
}

proof fn Narrowing.narrow_inside(
  self,
  tag: Tag,
  after: [Sorted<Tag>],
  before: [Item<Tag>],
  start: Int,
  kept: [Span],
) {
  require @is_sorted(after, before, start, kept)
  claim @is_sorted(sorted_inside(tag, after), inside(tag, before), start, kept)

  // A tag that has gone inside a block is inside this element too.
  prove every at, item in before {
    @is_placed(sorted_inside(tag, after)[at], inside(tag, before)[at], start + at, kept)
  } by {
    prove @is_placed(after[at], item, start + at, kept)
    @swap_outermost(after[at].item.enclosing, item.enclosing, tag)
  }
}

proof fn Narrowing.swap_outermost(self, after: [Tag], before: [Tag], tag: Tag) {
  claim if is_permutation(after, before + [@tag]) {
    is_permutation(after + [tag], before + [tag] + [@tag])
  }
}

proof fn Narrowing.narrow_in_block(
  self,
  tag: Tag,
  after: [Item<Tag>],
  before: [Item<Tag>],
  start: Int,
  kept: [Span],
) {
  spec now = sorted(inside(tag, between_edges(after)), false)
  spec was = inside(tag, between_edges(before))

  require @is_narrowed(after, before, start + 1, kept), @styles.display(tag) is not :inline

  claim @is_sorted(now, was, start, kept)

  // This is where a tag trades places with a block.
  prove every at in 1..=before.size { @is_placed(now[at], was[at], start + at, kept) } by {
    prove identical(now[at].item, tagged(after[at - 1], tag))
      and identical(was[at], tagged(before[at - 1], tag))
    @swap_outermost(after[at - 1].enclosing, before[at - 1].enclosing, tag)
  }
}

proof fn Narrowing.enclosing_narrows(
  self,
  after: [Sorted<Tag>],
  before: [Item<Tag>],
  start: Int,
  kept: [Span],
) {
  require @is_inline(), @is_sorted(after, before, start, kept)
  claim @is_narrowed(@once_enclosed(after), before, start, kept)
}
