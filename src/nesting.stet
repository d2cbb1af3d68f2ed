// The inline elements that a walk is inside, and which of them keep their tags at one position.

part proofs/nesting

import ./lists { count_through_last }
import ./tree { Span, any_has, are_apart }

// An inline element, and the spans where it keeps its tag.
pub data Layer<Tag: Owned> { tag: read Tag, kept: [Span] }

// A layer that keeps its tag, and its index among the layers. Throughout `span`, it does so without
// a break, and no layer around it changes.
pub data Holder<Tag: Owned> { tag: read Tag, depth: Int, span: Span }

// Throughout `span`, a layer and those around it don't change, and `count` of them keep their tags.
data SteadySpan { span: Span, count: Int }

const everywhere = Span { start: 0, end: Int.max_value() }

// The lists are outermost first. Each layer that's been looked at has a steady span, so that a move
// can begin at the outermost layer that changes, however many are around that.
pub type Nesting<Tag: Owned> {
  pub readonly layers: List<Layer<Tag>>,
  pub readonly holders: List<Holder<Tag>>,
  steady: List<SteadySpan>,
}
  claim every layer in @layers { are_apart(layer.kept) }
  claim are_steady(@steady, @holders, @layers)

pub fn Nesting.new() -> Nesting<Tag> { Nesting { layers: [], holders: [], steady: [] } }

pub fn Nesting.enter(edit self, take layer: Layer<Tag>) {
  proved require are_apart(layer.kept)
  claim identical(@layers, old @layers + [old layer])

  proof same_layers_are_steady(@steady, @holders, @layers, @layers + [layer])
  @layers.push(layer)
}

pub fn Nesting.leave(edit self) {
  proved require not @layers.is_empty()
  claim identical(@layers, (old @layers)[..old @layers.size - 1])

  depth = @layers.size - 1
  @forget_from(min(depth, @steady.size))
  proof same_layers_are_steady(@steady, @holders, @layers, @layers[..depth])
  @layers.truncate(depth)
}

// Finds the holders at a position, and returns the next position where they change.
pub fn Nesting.move_to(edit self, position: Size) -> Int {
  claim identical(@layers, old @layers) and position < result
  claim are_outermost(@holders, @layers, 0, position)
  claim every later in position..result { identical(tags_at(@layers, later), tags_of(@holders)) }

  @forget_from(count_through_last(@steady, each => each.span.includes(position)))
  var span = last_of(@steady).span
  for depth in @steady.size..@layers.size {
    invariant identical(@layers, old @layers) and @steady.size == depth
    invariant span == last_of(@steady).span and span.has(position)
    invariant are_steady(@steady, @holders, @layers)

    layer = @layers[depth]
    (end, is_kept) = next_change(position, layer.kept)
    span = Span { start: position, end: min(end, span.end) }
    proof add_steady_span(@steady, @holders, @layers, span, is_kept)
    if is_kept { @holders.push(Holder { tag: layer.tag, depth, span }) }
    @steady.push(SteadySpan { span, count: @holders.size })
  }

  proof steady_spans_find_holders(@steady, @holders, @layers, position)
  span.end
}

fn Nesting.forget_from(edit self, depth: Int) {
  proved require 0 <= depth <= @steady.size
  claim @steady == (old @steady)[..depth]

  @steady.truncate(depth)
  @holders.truncate(last_of(@steady).count)
}

fn last_of(steady: [SteadySpan]) -> SteadySpan {
  steady.last() else SteadySpan { span: everywhere, count: 0 }
}

// Where the next span begins or ends after a position, and whether the position is in one.
fn next_change(position: Size, kept: [Span]) -> (Int, Bool) {
  proved require are_apart(kept)
  claim position < result.0
  claim every later in position..result.0 { any_has(kept, later) == result.1 }

  next =
    kept.get(kept.partition_point(span => span.end <= position)) else return (everywhere.end, false)
  if next.start <= position { (next.end, true) } else { (next.start, false) }
}
