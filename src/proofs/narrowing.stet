// The terms and lemmas for proving that each character is inside just the elements that it keeps.

part of narrowing

// The items are the aims, which begin at `start`, except that inline elements may have moved.
pub spec fn Narrowing.is_narrowed(self, after: [Item<Tag>], aims: [Item<Tag>], start: Int) -> Bool {
  adds_none_between(after, aims, [], @styles) and every at, aim in aims {
    is_in_same_blocks(after[at], aim, @styles)
      and if @is_seen(aim, start + at) {
        are_same_elements(after[at].enclosing, aim.enclosing, @styles)
      }
  }
}

pub spec fn Narrowing.is_seen(self, item: Item<Tag>, position: Int) -> Bool {
  item.content is not :block_edge and @runs.shows(position)
}

pub spec fn Narrowing.in_part(self, part: Part<Tag>) -> [Item<Tag>] {
  shape_items(part.shape, part.span.start, @styles)
}

// The items are the aims, which begin at `start`, in the same blocks. Each that's visible is inside
// its aim's elements, and then the layers that it keeps, apart from the first `outside`.
spec fn Narrowing.are_placed(
  self,
  after: [Item<Tag>],
  aims: [Item<Tag>],
  start: Int,
  layers: [Layer<Tag>],
  outside: Int,
) -> Bool {
  after.size == aims.size
    and every at, aim in aims { @is_placed(after[at], aim, start + at, layers, outside) }
}

spec fn Narrowing.is_placed(
  self,
  after: Item<Tag>,
  aim: Item<Tag>,
  position: Int,
  layers: [Layer<Tag>],
  outside: Int,
) -> Bool {
  opaque

  all = tags_at(layers, position)
  is_in_same_blocks(after, aim, @styles)
    and if @is_seen(aim, position) {
      0 <= outside <= all.size
        and are_same_elements(after.enclosing, aim.enclosing + all[outside..].reversed(), @styles)
    }
}

spec fn Narrowing.are_inline(self, layers: [Layer<Tag>]) -> Bool {
  every layer in layers { @styles.display(layer.tag) is :inline }
}

// Each visible character from `start` up to `end` keeps at least `outside` of the layers.
spec fn Narrowing.can_place(
  self,
  layers: [Layer<Tag>],
  outside: Int,
  start: Int,
  end: Int,
) -> Bool {
  @are_inline(layers) and 0 <= outside and every position in start..end {
    if @runs.shows(position) { outside <= tags_at(layers, position).size }
  }
}

spec fn Narrowing.can_add(
  self,
  copies: Copies<Tag>,
  layers: [Layer<Tag>],
  start: Int,
  end: Int,
) -> Bool {
  @can_place(layers, copies.outside, start, end) and copies.agree_with(layers)
}

spec fn Narrowing.is_ready(
  self,
  part: Part<Tag>,
  lead: Lead,
  copies: Copies<Tag>,
  layers: [Layer<Tag>],
) -> Bool {
  is_sound(part.shape, part.span, @runs, @styles)
    and has_true_lead(part, @runs, @styles)
    and part.lead == lead
    and @can_add(copies, layers, part.span.start, part.span.end)
}

// The copies have all that they had, are still right for the layers, and hold no block that they
// mustn't.
spec fn Narrowing.has_grown(
  self,
  after: Copies<Tag>,
  before: Copies<Tag>,
  aims: [Item<Tag>],
  layers: [Layer<Tag>],
) -> Bool {
  after.is_same_block(before)
    and adds_none_between(@added(after, before), aims, after.standing(layers), @styles)
    and after.agree_with(layers)
    and identical(after.all_items(@styles), before.all_items(@styles) + @added(after, before))
}

spec fn Narrowing.added(self, after: Copies<Tag>, before: Copies<Tag>) -> [Item<Tag>] {
  all = after.all_items(@styles)
  all[min(before.all_items(@styles).size, all.size)..]
}

spec fn Narrowing.has_added(
  self,
  after: Copies<Tag>,
  before: Copies<Tag>,
  aims: [Item<Tag>],
  start: Int,
  layers: [Layer<Tag>],
) -> Bool {
  @has_grown(after, before, aims, layers)
    and @are_placed(@added(after, before), aims, start, layers, after.outside)
}

// The copies have grown by aims that can't be seen, which may be inside any of the layers.
spec fn Narrowing.has_passed(
  self,
  after: Copies<Tag>,
  before: Copies<Tag>,
  aims: [Item<Tag>],
  layers: [Layer<Tag>],
) -> Bool {
  @has_grown(after, before, aims, layers)
    and are_in_same_blocks(@added(after, before), aims, @styles)
}

proof fn Narrowing.add_nothing(self, copies: Copies<Tag>, start: Int, layers: [Layer<Tag>]) {
  require copies.agree_with(layers)
  claim @has_added(copies, copies, [], start, layers)
}

proof fn Narrowing.add_in_two_parts(
  self,
  after: Copies<Tag>,
  middle: Copies<Tag>,
  before: Copies<Tag>,
  first: [Item<Tag>],
  second: [Item<Tag>],
  start: Int,
  layers: [Layer<Tag>],
) {
  require @has_added(middle, before, first, start, layers),
    @has_added(after, middle, second, start + first.size, layers)
  claim @has_added(after, before, first + second, start, layers)
}

proof fn Narrowing.pass_in_two_parts(
  self,
  after: Copies<Tag>,
  middle: Copies<Tag>,
  before: Copies<Tag>,
  first: [Item<Tag>],
  second: [Item<Tag>],
  layers: [Layer<Tag>],
) {
  require @has_passed(middle, before, first, layers), @has_passed(after, middle, second, layers)
  claim @has_passed(after, before, first + second, layers)
}

proof fn Narrowing.slice_parts(self, parts: [Part<Tag>], start: Int, first: Int, end: Int) {
  require 0 <= first <= end <= parts.size
  claim identical(
    items_in(parts[..end], @styles),
    items_in(parts[..first], @styles) + items_in(parts[first..end], @styles),
  )
  claim items_in(parts[..end], @styles).size <= items_in(parts, @styles).size

  prove identical(parts, parts[..end] + parts[end..])
}

proof fn Narrowing.run_is_hidden(self, parts: [Part<Tag>], start: Int, first: Int, end: Int) {
  require are_sound(parts, start, @runs, @styles), 0 <= first <= end <= parts.size
  require every at in first..end { parts[at].lead is none }
  claim @runs.hides(
    start + items_in(parts[..first], @styles).size,
    start + items_in(parts[..end], @styles).size,
  )
  decreases end - first

  if first < end {
    @run_is_hidden(parts, start, first, end - 1)
    prove identical(
      items_in(parts[..end], @styles),
      items_in(parts[..end - 1], @styles) + @in_part(parts[end - 1]),
    )
  }
}

// The parts from `first` up to `end` can't be seen.
proof fn Narrowing.add_unseen_run(
  self,
  after: Copies<Tag>,
  middle: Copies<Tag>,
  before: Copies<Tag>,
  parts: [Part<Tag>],
  start: Int,
  first: Int,
  end: Int,
  layers: [Layer<Tag>],
) {
  spec done = items_in(parts[..first], @styles)
  spec unseen = items_in(parts[first..end], @styles)

  require are_sound(parts, start, @runs, @styles), 0 <= first <= end <= parts.size
  require every at in first..end { parts[at].lead is none }
  require @has_added(middle, before, done, start, layers),
    @has_passed(after, middle, unseen, layers)

  claim @has_added(after, before, items_in(parts[..end], @styles), start, layers)

  @run_is_hidden(parts, start, first, end)
}

proof fn Narrowing.pass_inside(
  self,
  copies: Copies<Tag>,
  inner: [Item<Tag>],
  aims: [Item<Tag>],
  layers: [Layer<Tag>],
) {
  spec after = inside_all(copies.tags(), inner)

  require @are_inline(layers),
    copies.agree_with(layers),
    has_no_block(aims) or not copies.is_in_moved()
  require are_in_same_blocks(inner, aims, @styles), adds_none_between(inner, aims, [], @styles)

  claim are_in_same_blocks(after, aims, @styles)
  claim adds_none_between(after, aims, copies.standing(layers), @styles)

  prove every tag in copies.tags().reversed() { @styles.display(tag) is :inline }

  if not copies.is_in_moved() {
    copies.are_all_standing(layers)

    prove every at, aim in aims {
      has_no_more_between(after[at], aim, copies.standing(layers), @styles)
    } by {
      use_spare(
        after[at],
        inner[at],
        aim,
        copies.tags().reversed(),
        copies.standing(layers),
        @styles,
      )
    }
  }
}

// The copies have all the holders at `position`, and so at each of the aims that's visible.
proof fn Narrowing.place_bare(
  self,
  copies: Copies<Tag>,
  aims: [Item<Tag>],
  start: Int,
  position: Int,
  layers: [Layer<Tag>],
) {
  require @are_inline(layers), copies.agree_with(layers), copies.are_kept_at(position, layers)
  require copies.outside + copies.tags().size == tags_at(layers, position).size, has_no_block(aims)
  require every other in start..start + aims.size {
    if @runs.shows(other) { identical(tags_at(layers, other), tags_at(layers, position)) }
  }

  claim @are_placed(inside_all(copies.tags(), aims), aims, start, layers, copies.outside)
  claim adds_none_between(inside_all(copies.tags(), aims), aims, copies.standing(layers), @styles)

  @pass_inside(copies, aims, aims, layers)
}

// `content` is the block's children, with the layers that the copies don't stand for.
proof fn Narrowing.place_block(
  self,
  copies: Copies<Tag>,
  tag: Tag,
  content: [Item<Tag>],
  aims: [Item<Tag>],
  start: Int,
  layers: [Layer<Tag>],
) {
  spec inner = copies.outside + copies.tags().size
  spec block = inside(tag, between_edges(content))
  spec now = inside_all(copies.tags(), block)
  spec was = inside(tag, between_edges(aims))

  require @are_inline(layers), copies.agree_with(layers), @styles.display(tag) is not :inline
  require @are_placed(content, aims, start + 1, layers, inner)
  require adds_none_between(content, aims, [], @styles), not copies.is_in_moved()
  require every position in start + 1..start + 1 + aims.size {
    if @runs.shows(position) { copies.are_kept_at(position, layers) }
  }

  claim @are_placed(now, was, start, layers, copies.outside)
  claim adds_none_between(now, was, copies.standing(layers), @styles)

  prove every at, aim in aims { is_in_same_blocks(content[at], aim, @styles) } by {
    prove @is_placed(content[at], aim, start + 1 + at, layers, inner)
  }

  prove every at in 1..=aims.size { has_no_more_between(block[at], was[at], [], @styles) } by {
    enclose_both(content[at - 1], aims[at - 1], tag, @styles)
  }

  @pass_inside(copies, block, was, layers)
  prove are_in_same_blocks(now, block, @styles)
  prove every at in 1..=aims.size {
    @is_placed(now[at], was[at], start + at, layers, copies.outside)
  } by {
    prove identical(block[at], tagged(content[at - 1], tag))
      and identical(was[at], tagged(aims[at - 1], tag))
    @place_in_block(
      now[at],
      content[at - 1],
      aims[at - 1],
      tag,
      copies.tags(),
      start + at,
      layers,
      copies.outside,
    )
  }
}

// This is where inline elements trade places with a block.
proof fn Narrowing.place_in_block(
  self,
  after: Item<Tag>,
  inner: Item<Tag>,
  aim: Item<Tag>,
  tag: Tag,
  around: [Tag],
  position: Int,
  layers: [Layer<Tag>],
  outside: Int,
) {
  spec all = tags_at(layers, position)
  spec count = outside + around.size

  require @are_inline(layers), @styles.display(tag) is not :inline, 0 <= outside
  require @is_placed(inner, aim, position, layers, count),
    is_in_same_blocks(after, tagged(inner, tag), @styles)
  require identical(after.enclosing, inner.enclosing + [tag] + around.reversed())
  require if @runs.shows(position) { count <= all.size and identical(all[outside..count], around) }

  claim @is_placed(after, tagged(aim, tag), position, layers, outside)

  prove is_in_same_blocks(after, tagged(aim, tag), @styles)
  if @is_seen(aim, position) {
    prove identical(all[outside..], around + all[count..])
    prove identical(all[outside..].reversed(), all[count..].reversed() + around.reversed())
    prove every each in all { @styles.display(each) is :inline }
    move_into_block(
      inner.enclosing,
      aim.enclosing,
      tag,
      all[count..].reversed(),
      around.reversed(),
      @styles,
    )
  }
}

proof fn Narrowing.add_without_layer(
  self,
  after: Copies<Tag>,
  before: Copies<Tag>,
  tag: Tag,
  kept: [Span],
  aims: [Item<Tag>],
  start: Int,
  layers: [Layer<Tag>],
) {
  require @has_added(after, before, aims, start, layers), @styles.display(tag) is :inline
  require every position in start..start + aims.size {
    if @runs.shows(position) { not any_has(kept, position) }
  }

  claim @has_added(after, before, inside_where(tag, kept, start, aims), start, layers)

  @nest_in_element(@added(after, before), aims, tag, kept, start, after.standing(layers))
  prove every at, aim in aims {
    @is_placed(
      @added(after, before)[at],
      inside_where(tag, kept, start, aims)[at],
      start + at,
      layers,
      after.outside,
    )
  } by {
    prove @is_placed(@added(after, before)[at], aim, start + at, layers, after.outside)
  }
}

proof fn Narrowing.nest_in_element(
  self,
  after: [Item<Tag>],
  aims: [Item<Tag>],
  tag: Tag,
  kept: [Span],
  start: Int,
  spare: [Tag],
) {
  spec whole = inside_where(tag, kept, start, aims)

  require @styles.display(tag) is :inline
  require adds_none_between(after, aims, spare + [tag], @styles)
    or adds_none_between(after, aims, spare, @styles)

  claim adds_none_between(after, whole, spare, @styles)

  prove every at, aim in aims { has_no_more_between(after[at], whole[at], spare, @styles) } by {
    give_back_spare(after[at], aim, tag, spare, @styles)
  }
}

proof fn Narrowing.can_add_in_layer(
  self,
  copies: Copies<Tag>,
  layers: [Layer<Tag>],
  layer: Layer<Tag>,
  start: Int,
  end: Int,
) {
  require @can_add(copies, layers, start, end), @styles.display(layer.tag) is :inline
  claim @can_add(copies, layers + [layer], start, end)
}

// `inner` is the copies before the layer's own was closed.
proof fn Narrowing.add_in_layer(
  self,
  after: Copies<Tag>,
  inner: Copies<Tag>,
  before: Copies<Tag>,
  layer: Layer<Tag>,
  aims: [Item<Tag>],
  start: Int,
  layers: [Layer<Tag>],
) {
  spec whole = inside_where(layer.tag, layer.kept, start, aims)

  require @can_add(before, layers, start, start + aims.size), @styles.display(layer.tag) is :inline
  require @has_added(inner, before, aims, start, layers + [layer])
  require after.has_only_closed(inner), after.are_outside(layers.size)

  claim @has_added(after, before, whole, start, layers)

  after.agree_alike(layers + [layer], layers, layers.size)
  @nest_in_element(
    @added(after, before),
    aims,
    layer.tag,
    layer.kept,
    start,
    after.standing(layers),
  )
  prove every at, aim in aims {
    @is_placed(@added(inner, before)[at], whole[at], start + at, layers, before.outside)
  } by {
    @place_in_layer(@added(inner, before)[at], aim, layer, start + at, layers, before.outside)
  }
}

proof fn Narrowing.place_in_layer(
  self,
  after: Item<Tag>,
  aim: Item<Tag>,
  layer: Layer<Tag>,
  position: Int,
  layers: [Layer<Tag>],
  outside: Int,
) {
  spec is_kept = any_has(layer.kept, position)
  spec all = tags_at(layers, position)

  require @is_placed(after, aim, position, layers + [layer], outside),
    @styles.display(layer.tag) is :inline
  require if @runs.shows(position) { outside <= all.size }

  claim @is_placed(
    after,
    if is_kept or aim.content is :block_edge { tagged(aim, layer.tag) } else { aim },
    position,
    layers,
    outside,
  )

  prove identical(
    tags_at(layers + [layer], position),
    if is_kept { all + [layer.tag] } else { all },
  )
}
