// A tree that knows where its nodes lie, and where each inline element keeps its tag.

import ./runs { Runs }
import ./tree { Node, Span, Styles, any_has, are_apart }

import ./proofs/terms/items {
  Item, are_in_same_blocks, between_edges, has_no_block, inside, items_of, tagged, text_items,
}

// `lead` is none if nothing in the part can be seen. `has_unseen_block` says whether a block comes
// before the lead, or anywhere if there's no lead. In an intact part, every element keeps its tag.
pub data Part<Tag: Owned> {
  span: Span,
  lead: Lead?,
  has_unseen_block: Bool,
  is_intact: Bool,
  shape: Shape<Tag>,
}

// The first visible character in a part. If it's in any of the part's blocks, `block_end` is where
// the outermost of those ends.
pub data Lead { position: Size, block_end: Int? = none }

// A line break, a stand-in or a node with nothing visible is `:whole`. An inline element has the
// spans where it keeps its tag.
pub type Shape<Tag: Owned> =
  | text(Str)
  | whole(read Node<Tag>)
  | inline(read Tag, List<Span>, List<Part<Tag>>)
  | block(read Tag, List<Part<Tag>>)

// What the parts hold, with each inline element around just what keeps it.
pub spec fn items_in<Tag: Owned>(parts: [Part<Tag>], styles: Styles<Tag>) -> [Item<Tag>] {
  parts.flat_map(part => shape_items(part.shape, part.span.start, styles))
}

pub spec fn shape_items<Tag: Owned>(
  shape: Shape<Tag>,
  start: Int,
  styles: Styles<Tag>,
) -> [Item<Tag>] {
  match shape {
    :text(text) => text_items<Tag>(text)
    :whole(node) => items_of(node, styles, [])
    :inline(tag, kept, children) => inside_where(tag, kept, start, items_in(children, styles))
    :block(tag, children) => inside(tag, between_edges(items_in(children, styles)))
  }
}

pub spec fn inside_where<Tag: Owned>(
  tag: Tag,
  kept: [Span],
  start: Int,
  inner: [Item<Tag>],
) -> [Item<Tag>] {
  claim result.size == inner.size
  claim every at, item in inner {
    identical(result[at], if is_kept(item, start + at, kept) { tagged(item, tag) } else { item })
  }

  last = inner.last() else return []
  inside_where(tag, kept, start, inner[..inner.size - 1])
    + [if is_kept(last, start + inner.size - 1, kept) { tagged(last, tag) } else { last }]
}

// A block's edges count as keeping every element, since any that was around it may stay there.
pub spec fn is_kept<Tag: Owned>(item: Item<Tag>, position: Int, kept: [Span]) -> Bool {
  item.content is :block_edge or any_has(kept, position)
}

// The parts lie one after another from `start`. At every depth, each has its true span and lead,
// and the shape that its tag's display calls for.
pub spec fn are_sound<Tag: Owned>(
  parts: [Part<Tag>],
  start: Int,
  runs: Runs,
  styles: Styles<Tag>,
) -> Bool {
  every at, part in parts {
    part.span.start == start + items_in(parts[..at], styles).size
      and is_sound(part.shape, part.span, runs, styles)
      and has_true_lead(part, runs, styles)
  }
}

pub spec fn is_sound<Tag: Owned>(
  shape: Shape<Tag>,
  span: Span,
  runs: Runs,
  styles: Styles<Tag>,
) -> Bool {
  span.end == span.start + shape_items(shape, span.start, styles).size and match shape {
    :text(_) | :whole(_) => true
    :inline(tag, kept, children) => styles.display(tag) is :inline
      and are_apart(kept)
      and are_sound(children, span.start, runs, styles)
    :block(tag, children) => styles.display(tag) is :block | :preformatted
      and are_sound(children, span.start + 1, runs, styles)
  }
}

pub spec fn has_true_lead<Tag: Owned>(part: Part<Tag>, runs: Runs, styles: Styles<Tag>) -> Bool {
  span = part.span
  is_blockless = has_no_block(shape_items(part.shape, span.start, styles))
  lead = part.lead
    else return part.shape is :whole(_)
      and runs.hides(span.start, span.end)
      and (part.has_unseen_block or is_blockless)
  runs.hides(span.start, lead.position) and match part.shape {
    :text(_) => span.has(lead.position)
    :whole(_) => is_blockless
      and lead.block_end is none
      and span.start == lead.position
      and span.end == span.start + 1
    :inline(_, _, _) => true
    :block(_, _) => lead.block_end == span.end
  }
}

// The part for a node, which has this shape and span.
pub fn Part.new(
  node: Node<Tag>,
  take shape: Shape<Tag>,
  span: Span,
  runs: Runs,
  styles: Styles<Tag>,
) -> Part<Tag> {
  from node, shape
  proved require is_sound(shape, span, runs, styles)
    and are_in_same_blocks(
      shape_items(shape, span.start, styles),
      items_of(node, styles, []),
      styles,
    )
  proved require if shape is :whole(_) {
    span.end == span.start + 1 and has_no_block(items_of(node, styles, []))
  }

  claim result.span == span
    and is_sound(result.shape, span, runs, styles)
    and has_true_lead(result, runs, styles)
  claim if result.lead is none {
    identical(shape_items(result.shape, span.start, styles), items_of(node, styles, []))
  } else {
    identical(result.shape, old shape)
  }

  claim result.is_intact == is_intact(old shape, span)

  Opening { lead, has_unseen_block } = opening_of(shape, span, runs, styles)
  Part {
    span,
    lead,
    has_unseen_block,
    is_intact: is_intact(shape, span),
    shape: if lead is none { :whole(node) } else { shape },
  }
}

// How a part begins, as `Part` records it.
data Opening { lead: Lead?, has_unseen_block: Bool }

fn opening_of<Tag: Owned>(
  shape: Shape<Tag>,
  span: Span,
  runs: Runs,
  styles: Styles<Tag>,
) -> Opening {
  proved require is_sound(shape, span, runs, styles)
  claim runs.hides(span.start, result.lead?.position else span.end)
  claim result.lead is not none
    or result.has_unseen_block
    or shape is :whole(_)
    or has_no_block(shape_items(shape, span.start, styles))

  if shape is :inline(_, _, children) {
    var has_unseen_block = false
    for at, child in children {
      invariant runs.hides(span.start, span.start + items_in(children[..at], styles).size)
      invariant has_unseen_block or has_no_block(items_in(children[..at], styles))

      has_unseen_block = has_unseen_block or child.has_unseen_block
      if child.lead is not none { return Opening { lead: child.lead, has_unseen_block } }
    }

    return Opening { lead: none, has_unseen_block }
  }

  is_block = shape is :block(_, _)
  if runs.next_shown(span.start) is some(position) and position < span.end {
    lead = Lead { position, block_end: if is_block { span.end } else { none } }
    Opening { lead, has_unseen_block: false }
  } else {
    Opening { lead: none, has_unseen_block: is_block }
  }
}

pub fn is_intact<Tag: Owned>(shape: Shape<Tag>, span: Span) -> Bool {
  match shape {
    :text(_) | :whole(_) => true
    :inline(_, kept, children) => kept == [span] and children.all(child => child.is_intact)
    :block(_, children) => children.all(child => child.is_intact)
  }
}
