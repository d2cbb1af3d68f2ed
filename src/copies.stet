// Builds the content of one block, by opening and closing copies of inline elements.

part proofs/copies

import ./lists { count_through_last }
import ./nesting {
  Holder, Layer, Nesting, are_kept, are_outermost, kept_tags_come_first, more_tags_are_deeper,
  some_are_outermost, tags_at, tags_of,
}
import ./parts { Lead }
import ./tree { Node, Span, Styles }

import ./proofs/terms/between_blocks { count_in }
import ./proofs/terms/items { Item, inside, items, items_of }

// A copy of a holder that's being filled, and the siblings that come before it.
data Open<Tag: Owned> { tag: Tag, depth: Int, span: Span, earlier: List<Node<Tag>> }

// `open` is outermost first, and `nodes` is what the innermost has so far. The block stood inside
// `depth` layers. The first `outside` holders are still around it, and the rest of those layers
// have moved into it.
pub type Copies<Tag: Owned + Copy> {
  pub readonly outside: Int,
  pub readonly depth: Int,
  open: List<Open<Tag>>,
  nodes: List<Node<Tag>>,
}

pub fn Copies.new(outside: Int, depth: Int) -> Copies<Tag> {
  Copies { outside, depth, open: [], nodes: [] }
}

pub fn Copies.add_copy(edit self, node: Node<Tag>) {
  claim @has_added(old self, node)

  @nodes.push(copy node)
  proof @add_inside_copies(old self, node)
}

pub fn Copies.add_text(edit self, text: Str) {
  claim @has_added(old self, :text(text))

  @nodes.push(:text(text))
  proof @add_inside_copies(old self, :text(text))
}

pub fn Copies.add_element(edit self, tag: Tag, take children: List<Node<Tag>>) {
  claim @has_added(old self, :element(tag, old children))

  @nodes.push(:element(tag, children))
  proof @add_inside_copies(old self, :element(tag, old children))
}

pub fn Copies.finish(take self) -> List<Node<Tag>> {
  claim every styles: Styles<Tag> {
    if (old self).are_inline(styles) {
      identical(items(result, styles, []), (old self).all_items(styles))
    }
  }

  @close_to(0)
  @nodes
}

// Whether any of these holders has moved into the block.
pub fn Copies.any_moved(self, holders: [Holder<Tag>]) -> Bool {
  holders.first() is some(outermost) and outermost.depth < @depth
}

// Whether any of the open copies has moved into the block.
pub fn Copies.is_in_moved(self) -> Bool {
  @open.first() is some(outermost) and outermost.depth < @depth
}

pub fn Copies.close_to(edit self, count: Int) {
  proved require 0 <= count <= @open.size
  claim @open.size == count and @has_only_closed(old self)

  while @open.size > count {
    decreases @open.size
    invariant count <= @open.size and @has_only_closed(old self)

    @close()
  }
}

// Closes the copy of the layer at this depth, if it's open. No layer can be inside that one.
pub fn Copies.close_layer(edit self, depth: Int) {
  claim @has_only_closed(old self) and @are_outside(depth)

  @close_to(count_through_last(@open, each => each.depth < depth))
}

fn Copies.close(edit self) {
  claim @open.size == old @open.size - 1 and @has_only_closed(old self)

  Open { tag, earlier, .. } = @open.pop() else panic("a copy is open")
  children = replace(edit @nodes, earlier)
  @nodes.push(:element(tag, children))
}

// The holders that go around a lead, or around its block, in this block. The nesting has to be
// there.
//
// An element moves into a block that only partly keeps it, and one that has moved goes on into
// every block. Either takes along all the elements between it and the block.
pub fn Copies.holders_for(self, lead: Lead, nesting: Nesting<Tag>) -> [Holder<Tag>] {
  from nesting

  holders = nesting.holders[@outside..]
  end = lead.block_end else return holders
  if @any_moved(holders) { return [] }
  holders[..holders.partition_point(holder => holder.span.end >= end)]
}

// Leaves a copy of each of a lead's holders open, and no other. Returns how many holders are then
// around it, counting those outside this block.
pub fn Copies.turn_to(edit self, lead: Lead, edit nesting: Nesting<Tag>) -> Int {
  proved require @agree_with(nesting.layers)
  claim identical(nesting.layers, old nesting.layers) and @agree_with(nesting.layers)
  claim @has_same_items(old self) and result == @outside + @tags().size
  claim if lead.block_end is some(end) {
    not @is_in_moved()
      and (@tags().size == 0
        or every position in lead.position..end { @are_kept_at(position, nesting.layers) })
  } else {
    @are_kept_at(lead.position, nesting.layers)
      and result == tags_at(nesting.layers, lead.position).size
  }

  _ = nesting.move_to(lead.position)
  wanted = @holders_for(lead, nesting)
  proof some_are_outermost(nesting.holders, nesting.layers, @outside, lead.position, wanted.size)
  @close_unshared(wanted, lead.position)
  proof @agree_once_closed(old self, nesting.layers)
  while wanted.get(@open.size) is some(holder) {
    decreases wanted.size - @open.size
    invariant @agree_with(nesting.layers)
      and @has_same_items(old self)
      and @open.size <= wanted.size
    invariant if @open.last() is some(last) { last.span.has(lead.position) }

    spec before = self
    @open_copy(holder)
    proof @agree_once_opened(before, wanted, nesting.layers, lead.position)
  }

  proof @stand_for(wanted, nesting.layers, lead.position)
  @outside + @open.size
}

fn Copies.open_copy(edit self, holder: Holder<Tag>) {
  claim @has_opened(old self, holder) and @has_same_items(old self)

  Holder { tag, depth, span } = holder
  @open.push(Open { tag, depth, span, earlier: replace(edit @nodes, []) })
}

// Closes the copies that can't go on to stand for the wanted holders at a position.
pub fn Copies.close_unshared(edit self, wanted: [Holder<Tag>], position: Int) {
  claim @has_only_closed(old self) and @open.size <= wanted.size
  claim if @open.last() is some(last) { last.span.has(position) }

  @close_to(@shared_count(wanted, position))
}

fn Copies.shared_count(self, wanted: [Holder<Tag>], position: Int) -> Int {
  count_through_last(@open.first_items(wanted.size), each => each.span.includes(position))
}

// Of the layers that turning to these holders would add or drop, whether the innermost is added.
pub fn Copies.would_add_innermost(self, wanted: [Holder<Tag>], position: Int) -> Bool {
  shared = @shared_count(wanted, position)
  for step in 1..=wanted.size - shared {
    if step > @open.size - shared { return true }
    had = @open[@open.size - step].depth
    depth = wanted[wanted.size - step].depth
    if depth != had { return depth > had }
  }

  false
}
