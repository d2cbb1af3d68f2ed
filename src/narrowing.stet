// Narrows one inline element to the spans where it keeps its tag.
//
// Its children are sorted into groups, and each group that keeps the tag gets a copy of the
// element. An inline child that has some of both is split, so what encloses a character stays in
// order. A block is never split, so the tag goes inside one that has some of both.

part proofs/narrowing

import ./items { Item, between_edges, inside, is_in_same_blocks, tagged, text_items }
import ./parts { Part, Shape, are_sound, is_sound, items_in, part_of, shape_items }
import ./runs { Runs }
import ./tree { Span, Styles, any_has, are_apart }

pub data Narrowing<Tag: Owned + Copy> { tag: read Tag, runs: read Runs, styles: read Styles<Tag> }

// Neighbors that are all inside the narrowed element, or all outside it.
type Group<Tag: Owned> { parts: List<Part<Tag>>, is_inside: Bool }

// What's left of the element, which has these children and this span.
pub fn Narrowing.apply(
  self,
  take children: List<Part<Tag>>,
  span: Span,
  kept: [Span],
) -> Shape<Tag> {
  proved require @can_divide(children, kept) and span.end == span.start + @in_parts(children).size
  claim is_sound(result, @styles)
    and @is_narrowed(shape_items(result, @styles), @in_parts(old children), span.start, kept)

  if kept == [span] or not @runs.shows_any(span) { return :inline(@tag, children) }
  seen = kept.filter(each => @runs.shows_any(each))
  prove are_alike(seen, kept, span.start, span.end, @runs)
  :loose(@enclose(children, span.start, seen))
}

// Puts the tag around what's in the `kept` spans of some parts, which begin at `start`.
fn Narrowing.enclose(
  self,
  take parts: List<Part<Tag>>,
  start: Int,
  kept: [Span],
) -> List<Part<Tag>> {
  proved require @can_divide(parts, kept)
  claim are_sound(result, @styles)
    and @is_narrowed(@in_parts(result), @in_parts(old parts), start, kept)

  var enclosed = List<Part<Tag>>()

  // allow(may-not-terminate): it goes down the parts, and proved.stet proves that it ends.
  groups = @group(parts, start, kept)
  spec all = groups
  proof @enclosing_narrows(@in_groups(groups), @in_parts(old parts), start, kept)
  for at, group in take groups {
    invariant are_sound(enclosed, @styles)
      and identical(@in_parts(enclosed), @once_enclosed(@in_groups(all[..at])))

    enclosed.push(
      part_of<Tag>(if group.is_inside { :inline(@tag, group.parts) } else { :loose(group.parts) })
    )
  }

  enclosed
}

// What can't be seen is inside if a neighbor is, so it never gets a copy of the element to itself.
fn Narrowing.group(
  self,
  take parts: List<Part<Tag>>,
  start: Int,
  kept: [Span],
) -> List<Group<Tag>> {
  proved require @can_divide(parts, kept)
  claim @are_groups_of(result, @in_parts(old parts), start, kept)

  var groups = List<Group<Tag>>(), unseen = List<Part<Tag>>(), position = start
  for at, part in take parts {
    invariant position == start + @in_parts((old parts)[..at]).size
    invariant unseen.size <= at and identical(unseen, (old parts)[at - unseen.size..at])
    invariant @are_groups_of(groups, @in_parts((old parts)[..at - unseen.size]), start, kept)
    invariant every passed in position - @in_parts(unseen).size..position {
      not @runs.shows(passed)
    }

    span = Span { start: position, end: position + part.size }
    position = span.end
    if @runs.shows_any(span) {
      divided = @divide(part, span, kept)
      is_inside = ends_inside(groups) or divided[0].is_inside
      proof @pass_unseen(
        @in_groups(groups),
        (old parts)[..at],
        at - unseen.size,
        is_inside,
        start,
        kept,
      )
      @add(edit groups, Group { parts: replace(edit unseen, []), is_inside })
      proof @narrow_in_two_parts(
        @in_groups(groups),
        @in_parts((old parts)[..at]),
        @in_groups(divided),
        @in_parts([(old parts)[at]]),
        start,
        kept,
      )
      prove identical(
        @in_parts((old parts)[..at + 1]),
        @in_parts((old parts)[..at]) + @in_parts([(old parts)[at]]),
      )
      @add_all(edit groups, divided)
    } else {
      unseen.push(part)
    }
  }

  proof @pass_unseen(
    @in_groups(groups),
    old parts,
    (old parts).size - unseen.size,
    ends_inside(groups),
    start,
    kept,
  )
  @add(edit groups, Group { parts: unseen, is_inside: ends_inside(groups) })
  groups
}

fn ends_inside<Tag: Owned>(groups: [Group<Tag>]) -> Bool {
  groups.last() is some(last) and last.is_inside
}

fn Narrowing.add(self, edit groups: List<Group<Tag>>, take next: Group<Tag>) {
  proved require @are_sound(groups) and are_sound(next.parts, @styles)
  claim @are_sound(groups)
    and identical(@in_groups(groups), @in_groups(old groups) + @in_group(old next))

  if next.parts.is_empty() { return }
  if edit groups.last() is some(last) and last.is_inside == next.is_inside {
    last.parts.append(next.parts)
  } else {
    groups.push(next)
  }
}

fn Narrowing.add_all(self, edit groups: List<Group<Tag>>, take more: List<Group<Tag>>) {
  proved require @are_sound(groups) and @are_sound(more)
  claim @are_sound(groups)
    and identical(@in_groups(groups), @in_groups(old groups) + @in_groups(old more))

  for at, next in take more {
    invariant @are_sound(groups)
      and identical(@in_groups(groups), @in_groups(old groups) + @in_groups((old more)[..at]))

    @add(edit groups, next)
  }
}

// Divides a part that has something visible, if only some of that is kept.
fn Narrowing.divide(self, take part: Part<Tag>, span: Span, all_kept: [Span]) -> List<Group<Tag>> {
  proved require @can_divide([part], all_kept) and span.end == span.start + part.size
  claim @are_groups_of(result, @in_parts([old part]), span.start, all_kept)

  kept = seen_within(span, all_kept, @runs)
  if kept.is_empty() {
    proof @narrow_all(@in_parts([part]), false, span.start, all_kept)
    return [Group { parts: [part], is_inside: false }]
  }

  if kept[0].within(span) == span {
    proof @narrow_all(@in_parts([part]), true, span.start, all_kept)
    return [Group { parts: [part], is_inside: true }]
  }

  groups = @split(part.shape, span.start, kept)
  proof @unseen_spans_are_ignored(
    @in_groups(groups),
    @in_parts([old part]),
    span.start,
    kept,
    all_kept,
  )
  groups
}

fn Narrowing.split(self, take shape: Shape<Tag>, start: Int, kept: [Span]) -> List<Group<Tag>> {
  proved require @is_inline() and is_sound(shape, @styles) and are_apart(kept)
  claim @are_groups_of(result, shape_items(old shape, @styles), start, kept)

  match take shape {
    :text(text) => @divide_text(text, start, kept)
    :whole(_) => panic("one position is all kept or not at all")
    :inline(tag, children) => {
      spec before = children
      groups = @group(children, start, kept)
      proof @narrow_inside(tag, @in_groups(groups), @in_parts(before), start, kept)
      @each_in(tag, groups)
    }
    :loose(children) => @each_in(none, @group(children, start, kept))
    :block(tag, children) => {
      spec before = children
      inner = @enclose(children, start + 1, kept)
      proof @narrow_in_block(tag, @in_parts(inner), @in_parts(before), start, kept)
      [Group { parts: [part_of<Tag>(:block(tag, inner))], is_inside: false }]
    }
  }
}

// Makes one part of each group's, which is an inline element if there's a tag.
fn Narrowing.each_in(self, tag: Tag?, take groups: List<Group<Tag>>) -> List<Group<Tag>> {
  proved require @are_sound(groups) and if tag is some(own) { @styles.display(own) is :inline }
  claim @are_sound(result)
    and identical(@in_groups(result), sorted_inside(tag, @in_groups(old groups)))

  var joined = List<Group<Tag>>()
  for at, group in take groups {
    invariant @are_sound(joined)
      and identical(@in_groups(joined), sorted_inside(tag, @in_groups((old groups)[..at])))

    Group { parts, is_inside } = take group
    part = part_of<Tag>(if tag is some(own) { :inline(own, parts) } else { :loose(parts) })
    joined.push(Group { parts: [part], is_inside })
  }

  joined
}

// The first and last spans may reach beyond the text.
fn Narrowing.divide_text(self, text: Str, start: Int, kept: [Span]) -> List<Group<Tag>> {
  proved require are_apart(kept)
  claim @are_groups_of(result, text_items<Tag>(text), start, kept)

  var groups = List<Group<Tag>>(), done = 0
  for at, span in kept {
    invariant 0 <= done <= text.size
      and every passed in kept[..at] { min(passed.end - start, text.size) <= done }
    invariant @are_groups_of(groups, text_items<Tag>(text.bytes[..done]), start, kept)

    first = max(span.start - start, 0)
    end = min(span.end - start, text.size)
    skipped = text[done..first]
    taken = text[first..end]
    proof @pass_text(@in_groups(groups), text, done, first, false, start, kept)
    @add_text(edit groups, skipped, false)
    proof @pass_text(@in_groups(groups), text, first, end, true, start, kept)
    @add_text(edit groups, taken, true)
    done = end
  }

  proof @pass_text(@in_groups(groups), text, done, text.size, false, start, kept)
  @add_text(edit groups, text[done..], false)
  groups
}

fn Narrowing.add_text(self, edit groups: List<Group<Tag>>, text: Str, is_inside: Bool) {
  proved require @are_sound(groups)
  claim @are_sound(groups)
    and identical(
      @in_groups(groups),
      @in_groups(old groups) + sorted(text_items<Tag>(text), is_inside),
    )

  if not text.is_empty() {
    groups.push(Group { parts: [part_of<Tag>(:text(text))], is_inside })
  }
}

// The spans that have something visible inside `outer`. Each has something visible somewhere, so
// only those at the ends are in doubt.
fn seen_within(outer: Span, spans: [Span], runs: Runs) -> [Span] {
  proved require are_apart(spans)
  claim are_apart(result) and are_alike(result, spans, outer.start, outer.end, runs)

  var first = spans.partition_point(span => span.end <= outer.start)
  var end = spans.partition_point(span => span.start < outer.end)
  if first < end and not runs.shows_any(spans[first].within(outer)) { first += 1 }
  if first < end and not runs.shows_any(spans[end - 1].within(outer)) { end -= 1 }
  spans[first..end]
}
