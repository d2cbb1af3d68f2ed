// The terms and lemmas for proving what the copies enclose.

part of copies

// The tags are outermost first.
pub spec fn inside_all<Tag: Owned>(tags: [Tag], inner: [Item<Tag>]) -> [Item<Tag>] {
  inner.map(item => Item { content: item.content, enclosing: item.enclosing + tags.reversed() })
}

// What the block would hold if every copy were closed.
pub spec fn Copies.all_items(self, styles: Styles<Tag>) -> [Item<Tag>] {
  closed(@open, items(@nodes, styles, []), styles)
}

spec fn closed<Tag: Owned>(
  open: [Open<Tag>],
  inner: [Item<Tag>],
  styles: Styles<Tag>,
) -> [Item<Tag>] {
  last = open.last() else return inner
  closed(open[..open.size - 1], items(last.earlier, styles, []) + inside(last.tag, inner), styles)
}

pub spec fn Copies.tags(self) -> [Tag] { @open.map(each => each.tag) }

pub spec fn Copies.are_inline(self, styles: Styles<Tag>) -> Bool {
  every each in @open { styles.display(each.tag) is :inline }
}

// Each open copy is of a layer, and is right for as long as its span lasts.
pub spec fn Copies.agree_with(self, layers: [Layer<Tag>]) -> Bool {
  0 <= @outside and 0 <= @depth <= layers.size and every at, each in @open {
    are_kept(@tags()[..at + 1], layers, @outside, each.depth, each.span)
      and identical(each.tag, layers[each.depth].tag)
      and (every outer in 0..at { @open[outer].depth < each.depth })
      and if @is_in_moved() {
        every position in each.span.start..each.span.end { @keeps_moved_at(position, layers) }
      }
  }
}

// Some layer that has moved into the block is kept at this position.
spec fn Copies.keeps_moved_at(self, position: Int, layers: [Layer<Tag>]) -> Bool {
  0 <= @depth <= layers.size and @outside < tags_at(layers[..@depth], position).size
}

// The open copies' tags come next, after those outside the block, among the tags at a position.
pub spec fn Copies.are_kept_at(self, position: Int, layers: [Layer<Tag>]) -> Bool {
  all = tags_at(layers, position)
  0 <= @outside
    and @outside + @open.size <= all.size
    and identical(all[@outside..@outside + @open.size], @tags())
}

pub spec fn Copies.is_same_block(self, before: Copies<Tag>) -> Bool {
  @outside == before.outside and @depth == before.depth
}

// The tags of the layers that stood in this block, and haven't moved into it.
pub spec fn Copies.standing(self, layers: [Layer<Tag>]) -> [Tag] {
  if 0 <= @depth <= layers.size { layers[@depth..].map(layer => layer.tag) } else { [] }
}

pub proof fn Copies.are_all_standing(self, layers: [Layer<Tag>]) {
  require @agree_with(layers), not @is_in_moved()
  claim every tag: Tag { count_in(@tags(), tag) <= count_in(@standing(layers), tag) }

  @first_are_standing(@open.size, layers, layers.size)
}

proof fn Copies.first_are_standing(self, count: Int, layers: [Layer<Tag>], end: Int) {
  require @agree_with(layers),
    not @is_in_moved(),
    0 <= count <= @open.size,
    @depth <= end <= layers.size
  require count == 0 or @open[count - 1].depth < end
  claim every tag: Tag {
    count_in(@tags()[..count], tag) <= count_in(@standing(layers[..end]), tag)
  }

  decreases count

  if count > 0 {
    last = @open[count - 1]
    @first_are_standing(count - 1, layers, last.depth)
  }
}

pub spec fn Copies.has_added(self, before: Copies<Tag>, node: Node<Tag>) -> Bool {
  identical(@open, before.open) and @is_same_block(before) and every styles: Styles<Tag> {
    identical(
      @all_items(styles),
      before.all_items(styles) + inside_all(@tags(), items_of(node, styles, [])),
    )
  }
}

pub spec fn Copies.has_same_items(self, before: Copies<Tag>) -> Bool {
  @is_same_block(before) and every styles: Styles<Tag> {
    if before.are_inline(styles) { identical(@all_items(styles), before.all_items(styles)) }
  }
}

pub spec fn Copies.has_only_closed(self, before: Copies<Tag>) -> Bool {
  @open.size <= before.open.size
    and identical(@open, before.open[..@open.size])
    and @has_same_items(before)
}

spec fn Copies.has_opened(self, before: Copies<Tag>, holder: Holder<Tag>) -> Bool {
  @open.last() is some(last)
    and identical(@open, before.open + [last])
    and @is_same_block(before)
    and identical(last.tag, holder.tag)
    and last.depth == holder.depth
    and last.span == holder.span
}

pub proof fn Copies.agree_once_closed(self, before: Copies<Tag>, layers: [Layer<Tag>]) {
  require before.agree_with(layers), @has_only_closed(before)
  claim @agree_with(layers)
}

// Only the layers that are open matter.
pub proof fn Copies.agree_alike(self, before: [Layer<Tag>], after: [Layer<Tag>], count: Int) {
  require @agree_with(before),
    @depth <= count <= min(before.size, after.size),
    identical(before[..count], after[..count])
  require count == before.size or @are_outside(count)
  claim @agree_with(after)
}

pub spec fn Copies.are_outside(self, depth: Int) -> Bool {
  if @open.last() is some(last) { last.depth < depth }
}

// A copy that lasts to a position stands for the holder in its place, as do those around it.
proof fn Copies.match_holders(self, wanted: [Holder<Tag>], layers: [Layer<Tag>], position: Int) {
  require @agree_with(layers),
    are_outermost(wanted, layers, @outside, position),
    @open.size <= wanted.size
  require if @open.last() is some(last) { last.span.has(position) }
  claim identical(@tags(), tags_of(wanted[..@open.size]))
  claim if @is_in_moved() { wanted.size > 0 and wanted[0].depth < @depth }

  if @open.last() is some(last) {
    holder = wanted[@open.size - 1]

    // Both lists of tags come next after those outside the block, so they are the same.
    kept_tags_come_first(@tags(), layers, @outside, last.depth, last.span, position)
    kept_tags_come_first(
      tags_of(wanted[..@open.size]),
      layers,
      @outside,
      holder.depth,
      holder.span,
      position,
    )
  }
}

proof fn Copies.agree_once_opened(
  self,
  before: Copies<Tag>,
  wanted: [Holder<Tag>],
  layers: [Layer<Tag>],
  position: Int,
) {
  require before.agree_with(layers),
    are_outermost(wanted, layers, before.outside, position),
    before.open.size < wanted.size
  require if before.open.last() is some(last) { last.span.has(position) }
  require @has_opened(before, wanted[before.open.size])
  claim @agree_with(layers)

  holder = wanted[before.open.size]
  before.match_holders(wanted, layers, position)

  if before.open.last() is some(last) {
    more_tags_are_deeper(layers, last.depth + 1, holder.depth + 1, position)
  }
}

proof fn Copies.stand_for(self, wanted: [Holder<Tag>], layers: [Layer<Tag>], position: Int) {
  require @agree_with(layers),
    are_outermost(wanted, layers, @outside, position),
    @open.size == wanted.size
  require if @open.last() is some(last) { last.span.has(position) }
  claim if wanted.last() is some(holder) {
    every later in position..holder.span.end { @are_kept_at(later, layers) }
  }

  claim if @is_in_moved() { wanted.size > 0 and wanted[0].depth < @depth }

  @match_holders(wanted, layers, position)
}

proof fn Copies.add_inside_copies(self, before: Copies<Tag>, node: Node<Tag>) {
  require identical(self, Copies { ..before, nodes: @nodes }),
    identical(@nodes, before.nodes + [node])
  claim @has_added(before, node)

  prove every styles: Styles<Tag> {
    identical(
      @all_items(styles),
      before.all_items(styles) + inside_all(@tags(), items_of(node, styles, [])),
    )
  } by {
    close_in_two_parts(@open, items(before.nodes, styles, []), items_of(node, styles, []), styles)
  }
}

proof fn close_in_two_parts<Tag: Owned>(
  open: [Open<Tag>],
  first: [Item<Tag>],
  second: [Item<Tag>],
  styles: Styles<Tag>,
) {
  claim identical(
    closed(open, first + second, styles),
    closed(open, first, styles) + inside_all(open.map(each => each.tag), second),
  )

  if open.last() is some(last) {
    close_in_two_parts(
      open[..open.size - 1],
      items(last.earlier, styles, []) + inside(last.tag, first),
      inside(last.tag, second),
      styles,
    )
  }
}
