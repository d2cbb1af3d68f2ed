// The terms and lemmas for proving that the holders are just the layers that keep their tags.

part of nesting

// The tags that are kept at a position, outermost first.
pub spec fn tags_at<Tag: Owned>(layers: [Layer<Tag>], position: Int) -> [Tag] {
  layers.filter(layer => any_has(layer.kept, position)).map(layer => layer.tag)
}

pub spec fn tags_of<Tag: Owned>(holders: [Holder<Tag>]) -> [Tag] {
  holders.map(holder => holder.tag)
}

// Throughout the span, these are the tags that the layers keep down to this depth, apart from the
// first `outside`.
pub spec fn are_kept<Tag: Owned>(
  tags: [Tag],
  layers: [Layer<Tag>],
  outside: Int,
  depth: Int,
  span: Span,
) -> Bool {
  0 <= depth < layers.size and every position in span.start..span.end {
    all = tags_at(layers[..depth + 1], position)
    0 <= outside <= all.size and identical(all[outside..], tags)
  }
}

// These are the holders at a position that come next after the first `outside`.
pub spec fn are_outermost<Tag: Owned>(
  holders: [Holder<Tag>],
  layers: [Layer<Tag>],
  outside: Int,
  position: Int,
) -> Bool {
  every at, holder in holders {
    holder.span.has(position)
      and are_kept(tags_of(holders[..at + 1]), layers, outside, holder.depth, holder.span)
      and identical(holder.tag, layers[holder.depth].tag)
      and tags_at(layers[..holder.depth], position).size == outside + at
      and every outer in 0..at {
        holders[outer].span.start <= holder.span.start
          and holder.span.end <= holders[outer].span.end
      }
  }
}

spec fn are_steady<Tag: Owned>(
  steady: [SteadySpan],
  holders: [Holder<Tag>],
  layers: [Layer<Tag>],
) -> Bool {
  steady.size <= layers.size
    and holders.size == (if steady.size == 0 { 0 } else { steady[steady.size - 1].count })
    and (every depth, each in steady {
      0 <= each.count <= holders.size
        and are_kept(tags_of(holders[..each.count]), layers, 0, depth, each.span)
    })
    and (every depth, inner in steady {
      every outer in 0..depth {
        steady[outer].count <= inner.count
          and steady[outer].span.start <= inner.span.start
          and inner.span.end <= steady[outer].span.end
      }
    })
    and every at, holder in holders {
      0 <= holder.depth < steady.size
        and steady[holder.depth] == SteadySpan { span: holder.span, count: at + 1 }
        and (holder.depth == 0 or steady[holder.depth - 1].count == at)
        and identical(holder.tag, layers[holder.depth].tag)
    }
}

proof fn same_layers_are_steady<Tag: Owned>(
  steady: [SteadySpan],
  holders: [Holder<Tag>],
  before: [Layer<Tag>],
  after: [Layer<Tag>],
) {
  require are_steady(steady, holders, before), steady.size <= after.size
  require identical(after[..steady.size], before[..steady.size])
  claim are_steady(steady, holders, after)
}

proof fn add_steady_span<Tag: Owned>(
  steady: [SteadySpan],
  holders: [Holder<Tag>],
  layers: [Layer<Tag>],
  span: Span,
  is_kept: Bool,
) {
  spec depth = steady.size
  spec more = if is_kept {
    holders + [Holder { tag: layers[depth].tag, depth, span }]
  } else {
    holders
  }

  require are_steady(steady, holders, layers), steady.size < layers.size
  require holders.size < Int.max_value()  // An importer's release needs this for some types of tag.
  require if steady.last() is some(last) {
    last.span.start <= span.start and span.end <= last.span.end
  }

  require every position in span.start..span.end {
    any_has(layers[depth].kept, position) == is_kept
  }

  claim are_steady(steady + [SteadySpan { span, count: more.size }], more, layers)

  prove are_kept(tags_of(more), layers, 0, depth, span)
}

proof fn steady_spans_find_holders<Tag: Owned>(
  steady: [SteadySpan],
  holders: [Holder<Tag>],
  layers: [Layer<Tag>],
  position: Int,
) {
  require are_steady(steady, holders, layers), steady.size == layers.size
  require if steady.last() is some(last) { last.span.has(position) }
  claim are_outermost(holders, layers, 0, position)
}

// What the outer layers keep comes first among what they all keep.
pub proof fn kept_tags_come_first<Tag: Owned>(
  tags: [Tag],
  layers: [Layer<Tag>],
  outside: Int,
  depth: Int,
  span: Span,
  position: Int,
) {
  spec all = tags_at(layers, position)

  require are_kept(tags, layers, outside, depth, span), span.has(position)

  claim 0 <= outside
    and outside + tags.size <= all.size
    and identical(all[outside..outside + tags.size], tags)
}

// It takes more layers to keep more tags.
pub proof fn more_tags_are_deeper<Tag: Owned>(
  layers: [Layer<Tag>],
  outer: Int,
  inner: Int,
  position: Int,
) {
  require 0 <= outer <= layers.size, 0 <= inner <= layers.size
  claim if tags_at(layers[..outer], position).size < tags_at(layers[..inner], position).size {
    outer < inner
  }
}

pub proof fn some_are_outermost<Tag: Owned>(
  holders: [Holder<Tag>],
  layers: [Layer<Tag>],
  outside: Int,
  position: Int,
  count: Int,
) {
  spec chosen = holders[outside..][..count]

  require are_outermost(holders, layers, 0, position),
    0 <= outside,
    0 <= count <= holders.size - outside

  claim are_outermost(chosen, layers, outside, position)
}
