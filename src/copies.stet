// Builds the content of one block, by opening and closing copies of inline elements.

part proofs/copies

import ./lists { count_through_last }
import ./nesting {
  Holder, Layer, Nesting, are_kept, are_outermost, kept_tags_come_first, more_tags_are_deeper,
  some_are_outermost, tags_at, tags_of,
}
import ./parts { Lead }
import ./tree { Node, Span, Styles }

import ./proofs/terms/between_blocks { count_in }
import ./proofs/terms/items { Item, inside, items, items_of }

// A copy of a holder that's being filled, and the siblings that come before it.
data Open<Tag: Owned> { tag: Tag, depth: Int, span: Span, earlier: List<Node<Tag>> }

// `open` is outermost first, and `nodes` is what the innermost has so far. The block stood inside
// `depth` layers. The first `outside` holders are still around it, and the rest of those layers
// have moved into it.
pub type Copies<Tag: Owned + Copy> {
  pub readonly outside: Int,
  pub readonly depth: Int,
  open: List<Open<Tag>>,
  nodes: List<Node<Tag>>,
}

pub fn Copies.new(outside: Int, depth: Int) -> Copies<Tag> {
  Copies { outside, depth, open: [], nodes: [] }
}

pub fn Copies.add_copy(edit self, node: Node<Tag>) {
  claim @has_added(old self, node)

  @nodes.push(copy node)
  proof @add_inside_copies(old self, node)
}

pub fn Copies.add_text(edit self, text: Str) {
  claim @has_added(old self, :text(text))

  @nodes.push(:text(text))
  proof @add_inside_copies(old self, :text(text))
}

pub fn Copies.add_element(edit self, tag: Tag, take children: List<Node<Tag>>) {
  claim @has_added(old self, :element(tag, old children))

  @nodes.push(:element(tag, children))
  proof @add_inside_copies(old self, :element(tag, old children))
}

pub fn Copies.finish(take self) -> List<Node<Tag>> {
  claim every styles: Styles<Tag> {
    if (old self).are_inline(styles) {
      identical(items(result, styles, []), (old self).all_items(styles))
    }
  }

  @close_to(0)
  @nodes
}

// Whether any of the open copies has moved into the block.
pub fn Copies.is_in_moved(self) -> Bool {
  @open.first() is some(outermost) and outermost.depth < @depth
}

pub fn Copies.close_to(edit self, count: Int) {
  proved require 0 <= count <= @open.size
  claim @open.size == count and @has_only_closed(old self)

  while @open.size > count {
    decreases @open.size
    invariant count <= @open.size and @has_only_closed(old self)

    @close()
  }
}

// Closes the copy of the layer at this depth, if it's open. No layer can be inside that one.
pub fn Copies.close_layer(edit self, depth: Int) {
  claim @has_only_closed(old self) and @are_outside(depth)

  @close_to(count_through_last(@open, each => each.depth < depth))
}

fn Copies.close(edit self) {
  claim @open.size == old @open.size - 1 and @has_only_closed(old self)

  Open { tag, earlier, .. } = @open.pop() else panic("a copy is open")
  children = replace(edit @nodes, earlier)
  @nodes.push(:element(tag, children))
}

// A lead needs `wanted_count` copies in this block, and the first `shared_count` are open already.
data Turn { wanted_count: Int, shared_count: Int }

// Moves the nesting to a lead, and compares its holders there with the open copies.
inline fn Copies.turn_for(self, lead: Lead, edit nesting: Nesting<Tag>) -> Turn {
  _ = nesting.move_to(lead.position)
  wanted_count = @count_wanted(nesting.holders[@outside..], lead)
  candidates = @open.first_items(wanted_count)
  Turn {
    wanted_count,
    shared_count: count_through_last(candidates, each => each.span.includes(lead.position)),
  }
}

// How many of a lead's holders go around it, or around its block, in this block.
//
// An element moves into a block that only partly keeps it, and one that has moved goes on into
// every block. Either takes along all the elements between it and the block.
fn Copies.count_wanted(self, holders: [Holder<Tag>], lead: Lead) -> Int {
  end = lead.block_end else return holders.size
  if @any_moved(holders) { return 0 }
  holders.partition_point(holder => holder.span.end >= end)
}

// Whether any of these holders has moved into the block.
fn Copies.any_moved(self, holders: [Holder<Tag>]) -> Bool {
  holders.first() is some(outermost) and outermost.depth < @depth
}

// Closes the copies that don't reach a lead, and opens none.
pub fn Copies.close_for(edit self, lead: Lead, edit nesting: Nesting<Tag>) {
  claim identical(nesting.layers, old nesting.layers) and @has_only_closed(old self)

  @close_to(@turn_for(lead, edit nesting).shared_count)
}

// Leaves a copy of each of a lead's holders open, and no other. Returns how many holders are then
// around it, counting those outside this block.
pub fn Copies.turn_to(edit self, lead: Lead, edit nesting: Nesting<Tag>) -> Int {
  proved require @agree_with(nesting.layers)
  claim identical(nesting.layers, old nesting.layers) and @agree_with(nesting.layers)
  claim @has_same_items(old self) and result == @outside + @tags().size
  claim if lead.block_end is some(end) {
    not @is_in_moved()
      and (@tags().size == 0
        or every position in lead.position..end { @are_kept_at(position, nesting.layers) })
  } else {
    @are_kept_at(lead.position, nesting.layers)
      and result == tags_at(nesting.layers, lead.position).size
  }

  turn = @turn_for(lead, edit nesting)
  wanted = nesting.holders[@outside..][..turn.wanted_count]
  proof some_are_outermost(nesting.holders, nesting.layers, @outside, lead.position, wanted.size)
  @close_to(turn.shared_count)
  proof @agree_once_closed(old self, nesting.layers)
  while wanted.get(@open.size) is some(holder) {
    decreases wanted.size - @open.size
    invariant @agree_with(nesting.layers)
      and @has_same_items(old self)
      and @open.size <= wanted.size
    invariant if @open.last() is some(last) { last.span.has(lead.position) }

    spec before = self
    @open_copy(holder)
    proof @agree_once_opened(before, wanted, nesting.layers, lead.position)
  }

  proof @stand_for(wanted, nesting.layers, lead.position)
  @outside + @open.size
}

fn Copies.open_copy(edit self, holder: Holder<Tag>) {
  claim @has_opened(old self, holder) and @has_same_items(old self)

  Holder { tag, depth, span } = holder
  @open.push(Open { tag, depth, span, earlier: replace(edit @nodes, []) })
}

// How the open copies, on the left, differ from those that the next lead needs, on the right.
pub data Sides { has_left_moved: Bool, has_right_moved: Bool, is_innermost_on_right: Bool }

// Without `inline`, the compiler merges narrowing's functions into frames that are far larger.
pub inline fn Copies.sides_before(self, lead: Lead, edit nesting: Nesting<Tag>) -> Sides {
  claim identical(nesting.layers, old nesting.layers)

  Turn { wanted_count, shared_count } = @turn_for(lead, edit nesting)
  wanted = nesting.holders[@outside..][..wanted_count]
  Sides {
    has_left_moved: @is_in_moved(),
    has_right_moved: @any_moved(wanted),
    is_innermost_on_right: is_innermost_on_right(@open[shared_count..], wanted[shared_count..]),
  }
}

// Of the layers that only one side has, whether the innermost is the right's.
fn is_innermost_on_right<Tag: Owned>(left: [Open<Tag>], right: [Holder<Tag>]) -> Bool {
  for step in 1..=right.size {
    if step > left.size { return true }
    left_depth = left[left.size - step].depth
    right_depth = right[right.size - step].depth
    if right_depth != left_depth { return right_depth > left_depth }
  }

  false
}
