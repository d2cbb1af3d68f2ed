// Narrows one inline element to the spans where it keeps its tag.
//
// Its children are sorted into groups, and each group that keeps the tag gets a copy of the
// element. An inline child that has some of both is split, so what encloses a character stays in
// order. A block is never split, so the tag goes inside one that has some of both.

import ./parts { Part, part_of }
import ./runs { Runs }
import ./tree { Span }

pub data Narrowing<Tag: Owned + Copy> { tag: read Tag, runs: read Runs }

// Neighbors that are all inside the narrowed element, or all outside it.
type Group<Tag: Owned> { parts: List<Part<Tag>>, is_inside: Bool }

// Puts the tag around what's in the `kept` spans of some parts, which begin at `start`.
pub fn Narrowing.enclose(
  self,
  take parts: List<Part<Tag>>,
  start: Int,
  kept: [Span],
) -> List<Part<Tag>> {
  var enclosed = List<Part<Tag>>()
  for group in take @group(parts, start, kept) {
    enclosed.push(
      part_of<Tag>(if group.is_inside { :inline(@tag, group.parts) } else { :loose(group.parts) })
    )
  }

  enclosed
}

// What can't be seen is inside if a neighbor is, so it never gets a copy of the element to itself.
fn Narrowing.group(
  self,
  take parts: List<Part<Tag>>,
  start: Int,
  kept: [Span],
) -> List<Group<Tag>> {
  var groups = List<Group<Tag>>(), unseen = List<Part<Tag>>(), position = start
  for part in take parts {
    span = Span { start: position, end: position + part.size }
    position = span.end
    if @runs.shows_any(span) {
      divided = @divide(part, span, kept)
      is_inside = ends_inside(groups) or divided[0].is_inside
      add(edit groups, Group { parts: replace(edit unseen, []), is_inside })
      for group in take divided { add(edit groups, group) }
    } else {
      unseen.push(part)
    }
  }

  add(edit groups, Group { parts: unseen, is_inside: ends_inside(groups) })
  groups
}

fn ends_inside<Tag: Owned>(groups: [Group<Tag>]) -> Bool {
  groups.last() is some(last) and last.is_inside
}

fn add<Tag: Owned>(edit groups: List<Group<Tag>>, take next: Group<Tag>) {
  if next.parts.is_empty() { return }
  if edit groups.last() is some(last) and last.is_inside == next.is_inside {
    last.parts.append(next.parts)
  } else {
    groups.push(next)
  }
}

// Divides a part that has something visible, if only some of that is kept.
fn Narrowing.divide(self, take part: Part<Tag>, span: Span, all_kept: [Span]) -> List<Group<Tag>> {
  kept = seen_within(span, all_kept, @runs)
  if kept.is_empty() { return [Group { parts: [part], is_inside: false }] }
  if kept[0] == span { return [Group { parts: [part], is_inside: true }] }
  match take part.shape {
    :text(text) => divide_text<Tag>(text, span.start, kept)
    :whole(_) => panic("one position is all kept or not at all")
    :inline(tag, children) => each_in(tag, @group(children, span.start, kept))
    :loose(children) => each_in(none, @group(children, span.start, kept))
    :block(tag, children) => {
      block = part_of<Tag>(:block(tag, @enclose(children, span.start + 1, kept)))
      [Group { parts: [block], is_inside: false }]
    }
  }
}

// Makes one part of each group's, which is an inline element if there's a tag.
fn each_in<Tag: Owned + Copy>(tag: Tag?, take groups: List<Group<Tag>>) -> List<Group<Tag>> {
  var joined = List<Group<Tag>>()
  for group in take groups {
    Group { parts, is_inside } = take group
    part = part_of<Tag>(if tag is some(own) { :inline(own, parts) } else { :loose(parts) })
    joined.push(Group { parts: [part], is_inside })
  }

  joined
}

fn divide_text<Tag: Owned>(text: Str, start: Int, kept: [Span]) -> List<Group<Tag>> {
  var groups = List<Group<Tag>>(), done = 0
  for span in kept {
    add_text(edit groups, text[done..span.start - start], false)
    done = span.end - start
    add_text(edit groups, text[span.start - start..done], true)
  }

  add_text(edit groups, text[done..], false)
  groups
}

fn add_text<Tag: Owned>(edit groups: List<Group<Tag>>, text: Str, is_inside: Bool) {
  if not text.is_empty() {
    groups.push(Group { parts: [part_of<Tag>(:text(text))], is_inside })
  }
}

// What each of some spans shares with `outer`, if any of that can be seen.
fn seen_within(outer: Span, spans: [Span], runs: Runs) -> List<Span> {
  var seen = List<Span>()
  for index in spans.partition_point(span => span.end <= outer.start)..spans.size {
    span = spans[index]
    if span.start >= outer.end { break }
    shared = Span { start: max(span.start, outer.start), end: min(span.end, outer.end) }
    if runs.shows_any(shared) { seen.push(shared) }
  }

  seen
}
