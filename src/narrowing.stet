// Narrows every inline element in a part to the spans where it keeps its tag, in one walk. The top
// of unwrapping.stet explains the terms.
//
// Each visible character goes inside a copy of each element that it keeps, in their old order.
// Neighbors share the copies that are outside the outermost element that only one of them keeps. A
// block is never split, so the elements that can't stay around it have their copies inside it.
//
// The walk recurses, so the size of its stack frames decides how deep a document can be. That's why
// some functions here are `inline`. After changing any, run test/optimized.sh.

part proofs/narrowing

import ./copies { Copies, inside_all }
import ./nesting { Layer, Nesting, tags_at }
import ./parts {
  Lead, Part, are_sound, has_true_lead, inside_where, is_sound, items_in, shape_items,
}
import ./runs { Runs }
import ./tree { Node, Span, Styles, any_has, are_apart }
import ./unseen

import ./proofs/terms/between_blocks {
  adds_none_between, enclose_both, give_back_spare, has_no_more_between, use_spare,
}
import ./proofs/terms/items {
  Item, are_in_same_blocks, between_edges, has_no_block, inside, is_in_same_blocks, items, tagged,
  text_items,
}
import ./proofs/terms/unwrapped { are_same_elements, move_into_block }

pub data Narrowing<Tag: Owned + Copy> { runs: read Runs, styles: read Styles<Tag> }

// What's left of a part that no inline element is around.
pub fn Narrowing.apply(self, take part: Part<Tag>) -> List<Node<Tag>> {
  proved require is_sound(part.shape, part.span, @runs, @styles)
    and has_true_lead(part, @runs, @styles)
  claim @is_narrowed(items(result, @styles, []), @in_part(old part), (old part).span.start)

  var nesting = Nesting<Tag>.new()
  @content_of([part], part.span.start, 0, edit nesting)
}

// The content of a block that the first `outside` holders stay around.
inline fn Narrowing.content_of(
  self,
  parts: [Part<Tag>],
  start: Int,
  outside: Int,
  edit nesting: Nesting<Tag>,
) -> List<Node<Tag>> {
  from parts
  spec aims = items_in(parts, @styles)

  proved require are_sound(parts, start, @runs, @styles)
    and @can_place(nesting.layers, outside, start, start + aims.size)
  claim identical(nesting.layers, old nesting.layers)
  claim @are_placed(items(result, @styles, []), aims, start, nesting.layers, outside)
  claim adds_none_between(items(result, @styles, []), aims, [], @styles)

  var copies = Copies<Tag>.new(outside, nesting.layers.size)
  @add_parts(parts, start, edit nesting, edit copies)
  copies.finish()
}

fn Narrowing.add_parts(
  self,
  parts: [Part<Tag>],
  start: Int,
  edit nesting: Nesting<Tag>,
  edit copies: Copies<Tag>,
) {
  from parts
  spec aims = items_in(parts, @styles)

  proved require are_sound(parts, start, @runs, @styles)
    and @can_add(copies, nesting.layers, start, start + aims.size)
  claim identical(nesting.layers, old nesting.layers)
  claim @has_added(copies, old copies, aims, start, nesting.layers)

  proof @add_nothing(copies, start, nesting.layers)
  var done = 0
  for at, part in parts {
    invariant identical(nesting.layers, old nesting.layers)
    invariant 0 <= done <= at and every passed in done..at { parts[passed].lead is none }
    invariant @has_added(
      copies,
      old copies,
      items_in(parts[..done], @styles),
      start,
      nesting.layers,
    )

    lead = part.lead else continue
    proof @slice_parts(parts, start, done, at)
    spec first = copies
    if done < at {
      @add_between(parts[done..at], part, lead, edit nesting, edit copies)
    }

    proof @add_unseen_run(copies, first, old copies, parts, start, done, at, nesting.layers)
    spec second = copies
    proof @slice_parts(parts, start, at, at + 1)
    @add_seen(part, lead, edit nesting, edit copies)
    proof @add_in_two_parts(
      copies,
      second,
      old copies,
      items_in(parts[..at], @styles),
      @in_part(part),
      start,
      nesting.layers,
    )
    done = at + 1
  }

  spec last = copies
  @add_unseen(parts[done..], edit copies, proof_only(nesting.layers))
  proof @add_unseen_run(copies, last, old copies, parts, start, done, parts.size, nesting.layers)
}

fn Narrowing.add_seen(
  self,
  part: Part<Tag>,
  lead: Lead,
  edit nesting: Nesting<Tag>,
  edit copies: Copies<Tag>,
) {
  from part

  proved require @is_ready(part, lead, copies, nesting.layers)
  claim identical(nesting.layers, old nesting.layers)
  claim @has_added(copies, old copies, @in_part(part), part.span.start, nesting.layers)

  match part.shape {
    // These are two calls so that the compiler keeps their work out of this recursion's frames.
    :text(_) => @add_leaf(part, lead, edit nesting, edit copies)
    :whole(_) => @add_leaf(part, lead, edit nesting, edit copies)
    :inline(tag, kept, children) => {
      layer = Layer<Tag> { tag, kept }
      @add_inline(layer, children, part.span.start, lead, edit nesting, edit copies)
    }
    :block(tag, children) =>
      @add_block(tag, children, part.span.start, lead, edit nesting, edit copies)
  }
}

// Adds an inline element's children. It gets its copies as they turn out to need them.
inline fn Narrowing.add_inline(
  self,
  layer: Layer<Tag>,
  children: [Part<Tag>],
  start: Int,
  lead: Lead,
  edit nesting: Nesting<Tag>,
  edit copies: Copies<Tag>,
) {
  from layer, children
  spec aims = items_in(children, @styles)

  proved require are_sound(children, start, @runs, @styles)
    and @can_add(copies, nesting.layers, start, start + aims.size)
  proved require @styles.display(layer.tag) is :inline
    and are_apart(layer.kept)
    and @runs.hides(start, lead.position)
  claim identical(nesting.layers, old nesting.layers)
  claim @has_added(
    copies,
    old copies,
    inside_where(layer.tag, layer.kept, start, aims),
    start,
    nesting.layers,
  )

  copies.close_for(lead, edit nesting)
  proof copies.agree_once_closed(old copies, nesting.layers)
  spec closed = copies

  // An element that comes off whole isn't a layer, so it costs nothing where others are cut.
  if not (layer.kept.last() is some(last) and last.end > lead.position) {
    @add_parts(children, start, edit nesting, edit copies)
    proof @add_without_layer(copies, closed, layer.tag, layer.kept, aims, start, nesting.layers)
    return
  }

  proof @can_add_in_layer(copies, nesting.layers, layer, start, start + aims.size)
  nesting.enter(layer)
  @add_parts(children, start, edit nesting, edit copies)
  spec inner = copies
  nesting.leave()
  copies.close_layer(nesting.layers.size)
  proof @add_in_layer(copies, inner, closed, layer, aims, start, nesting.layers)
}

// Adds a block inside the copies that can stay around it. The other holders move into it.
inline fn Narrowing.add_block(
  self,
  tag: Tag,
  children: [Part<Tag>],
  start: Int,
  lead: Lead,
  edit nesting: Nesting<Tag>,
  edit copies: Copies<Tag>,
) {
  from children
  spec aims = items_in(children, @styles)
  spec end = start + aims.size + 2

  proved require are_sound(children, start + 1, @runs, @styles)
    and @can_add(copies, nesting.layers, start, end)
  proved require @styles.display(tag) is :block | :preformatted
    and lead.block_end == end
    and @runs.hides(start, lead.position)
  claim identical(nesting.layers, old nesting.layers)
  claim @has_added(copies, old copies, inside(tag, between_edges(aims)), start, nesting.layers)

  outside = copies.turn_to(lead, edit nesting)
  content = @content_of(children, start + 1, outside, edit nesting)
  proof @place_block(copies, tag, items(content, @styles, []), aims, start, nesting.layers)
  copies.add_element(tag, content)
}

fn Narrowing.add_leaf(
  self,
  part: Part<Tag>,
  lead: Lead,
  edit nesting: Nesting<Tag>,
  edit copies: Copies<Tag>,
) {
  proved require @is_ready(part, lead, copies, nesting.layers)
    and part.shape is :text(_) | :whole(_)
  claim identical(nesting.layers, old nesting.layers)
  claim @has_added(copies, old copies, @in_part(part), part.span.start, nesting.layers)

  if part.shape is :whole(node) {
    _ = copies.turn_to(lead, edit nesting)
    proof @place_bare(copies, @in_part(part), part.span.start, lead.position, nesting.layers)
    copies.add_copy(node)
  } else if part.shape is :text(text) {
    @add_text(text, part.span.start, lead.position, edit nesting, edit copies)
  }
}

// Adds a text whose first visible character is at `first`, and cuts it where its holders change.
fn Narrowing.add_text(
  self,
  text: Str,
  start: Int,
  first: Size,
  edit nesting: Nesting<Tag>,
  edit copies: Copies<Tag>,
) {
  proved require @can_add(copies, nesting.layers, start, start + text.size)
  proved require first < start + text.size and @runs.hides(start, first)
  claim identical(nesting.layers, old nesting.layers)
  claim @has_added(copies, old copies, text_items<Tag>(text), start, nesting.layers)

  proof @add_nothing(copies, start, nesting.layers)
  var done = 0, position = first
  while done < text.size {
    decreases start + text.size - position
    invariant identical(nesting.layers, old nesting.layers)
    invariant 0 <= done <= text.size and position <= start + text.size
    invariant done == text.size
      or (position < start + text.size and @runs.hides(start + done, position))
    invariant @has_added(
      copies,
      old copies,
      text_items<Tag>(text.bytes[..done]),
      start,
      nesting.layers,
    )

    spec before = copies
    _ = copies.turn_to(Lead { position }, edit nesting)
    change = min(nesting.move_to(position), start + text.size)
    end = if change == start + text.size {
      text.size
    } else {
      sides = copies.sides_before(Lead { position: change }, edit nesting)
      unseen.cut_before(change, sides, @runs) - start
    }

    piece = text[done..end]
    proof @place_bare(copies, text_items<Tag>(piece), start + done, position, nesting.layers)
    copies.add_text(piece)
    proof @add_in_two_parts(
      copies,
      before,
      old copies,
      text_items<Tag>(text.bytes[..done]),
      text_items<Tag>(piece),
      start,
      nesting.layers,
    )
    prove identical(
      text_items<Tag>(text.bytes[..end]),
      text_items<Tag>(text.bytes[..done]) + text_items<Tag>(piece),
    )
    done = end
    position = change
  }
}

// Adds the unseen parts before the next one that's seen, each on the side that gets it.
fn Narrowing.add_between(
  self,
  parts: [Part<Tag>],
  next: Part<Tag>,
  lead: Lead,
  edit nesting: Nesting<Tag>,
  edit copies: Copies<Tag>,
) {
  proved require @are_inline(nesting.layers) and copies.agree_with(nesting.layers)
  proved require every part in parts { has_true_lead(part, @runs, @styles) }
  claim identical(nesting.layers, old nesting.layers)
  claim @has_passed(copies, old copies, items_in(parts, @styles), nesting.layers)

  count = unseen.count_on_left(parts, next, copies.sides_before(lead, edit nesting))
  @add_unseen(parts[..count], edit copies, proof_only(nesting.layers))
  if count == parts.size { return }

  spec left = copies
  _ = copies.turn_to(lead, edit nesting)
  @add_unseen(parts[count..], edit copies, proof_only(nesting.layers))
  prove identical(parts, parts[..count] + parts[count..])
  proof @pass_in_two_parts(
    copies,
    left,
    old copies,
    items_in(parts[..count], @styles),
    items_in(parts[count..], @styles),
    nesting.layers,
  )
}

// Adds unseen parts to the copies that are open, or else outside them all.
fn Narrowing.add_unseen(
  self,
  parts: [Part<Tag>],
  edit copies: Copies<Tag>,
  layers: ProofOnly<List<Layer<Tag>>>,
) {
  proved require @are_inline(layers) and copies.agree_with(layers)
  proved require every part in parts { has_true_lead(part, @runs, @styles) }
  claim @has_passed(copies, old copies, items_in(parts, @styles), layers)

  for at, part in parts {
    invariant @has_passed(copies, old copies, items_in(parts[..at], @styles), layers)

    spec before = copies
    if unseen.goes_outside(part, copies) { copies.close_to(0) }
    proof copies.agree_once_closed(before, layers)
    :whole(node) = part.shape else panic("what can't be seen is whole")
    proof @pass_inside(copies, @in_part(part), @in_part(part), layers)
    copies.add_copy(node)
    proof @pass_in_two_parts(
      copies,
      before,
      old copies,
      items_in(parts[..at], @styles),
      @in_part(part),
      layers,
    )
  }
}
