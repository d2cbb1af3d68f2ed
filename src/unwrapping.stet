// Rebuilds a tree with tags taken off some spans of it. Each outermost inline element is measured,
// and then narrowed. Here is how that goes for `<a><b>x</b><p>yz</p></a>`, with `a` off "z".
//
// Measuring finds where each inline element keeps its tag. This file does it.
// - removals.stet gives an element its *kept* spans. `a` is kept up to "z", and `b` is kept whole.
// - parts.stet has the result, which is a *part* for each node. A part's *shape* says what kind of
//   node it is, and holds its kept spans and its children. Its *lead* is its first visible
//   character, such as "y" for the `p`.
//
// Narrowing walks the parts in order, and builds the new nodes. narrowing.stet does it.
// - nesting.stet has the *layers*, which are the inline elements that the walk is inside. Those
//   that are kept at a position are its *holders*: `a` and `b` at "x", `a` at "y", and none at "z".
// - copies.stet writes one block's content, or the top level's. At each lead, and wherever the
//   holders change in a text, it closes and opens *copies* of elements, until there's one for each
//   holder. A holder that doesn't last through a block *moves* into it, as `a` does into the `p`.
// - unseen.stet decides which side of such a change gets what can't be seen.
//
// That gives `<a><b>x</b></a><p><a>y</a>z</p>`.
//
// The proof has the same two halves, which meet at the *aims*. Those are the document's items, each
// inside just the elements that it keeps. Measuring is proved to find the right aims, and narrowing
// to build them, except that an inline element may trade places with a block.

part proofs/unwrapping

import ./layout { Layout }
import ./marks { marks_for, nesting_order, ranges_at, stand_for, tag_indexes_at }
import ./narrowing { Narrowing }
import ./parts {
  Part, Shape, are_sound, has_true_lead, inside_where, is_intact, is_sound, items_in, shape_items,
}
import ./removals { Progress, Removals, past_unseen }
import ./runs { Range, Runs }
import ./tree { Node, Span, Styles, any_has }

import ./proofs/terms/between_blocks { adds_none_between, enclose_both, has_no_more_between }
import ./proofs/terms/items {
  Item, are_in_same_blocks, between_edges, has_no_block, inside, is_in_same_blocks, items, items_of,
  same_blocks_read_the_same, tagged,
}
import ./proofs/terms/reading { visible_text }
import ./proofs/terms/tracing { is_traced, things }
import ./proofs/terms/unwrapped {
  are_same_elements, compare_soundly, is_free_of, is_unwrapped, tags_left, unwrapping_frees,
}

// Takes each tag off the range that has the same index. `layout` is that of the nodes.
pub fn unwrap<Tag: Owned + Copy + Equal>(
  nodes: [Node<Tag>],
  ranges: [Range],
  tags: [Tag],
  layout: Layout,
  styles: Styles<Tag>,
) -> List<Node<Tag>> {
  spec before = items(nodes, styles, [])

  proved require is_traced(layout.text, layout.runs.sources, things(before))
  proved require tags.size == ranges.size and every range in ranges { layout.runs.is_whole(range) }
  claim visible_text(result, styles) == visible_text(nodes, styles)
  claim are_in_same_blocks(items(result, styles, []), before, styles)
  claim adds_none_between(items(result, styles, []), before, [], styles)
  claim if compare_soundly(tags) {
    is_unwrapped(items(result, styles, []), before, ranges, tags, layout.runs, styles)
  }

  claim every index, range in ranges {
    if compare_soundly(tags) {
      is_free_of(tags[index], range, items(result, styles, []), layout.runs, styles)
    }
  }

  marks = past_unseen(marks_for(ranges, layout.runs), layout.runs)
  plan = Plan { removals: Removals { marks, tags }, runs: layout.runs, styles }
  unwrapped = plan.apply(nodes)
  spec after = items(unwrapped, styles, [])
  proof plan.unwraps_ranges(after, before, nesting_order(ranges), ranges, layout.text)
  proof same_blocks_read_the_same(unwrapped, nodes, styles)
  prove every index, range in ranges {
    if compare_soundly(tags) { is_free_of(tags[index], range, after, layout.runs, styles) }
  } by {
    unwrapping_frees(index, after, before, ranges, tags, layout.runs, styles)
  }

  unwrapped
}

// Which tags to take off where, and what's known of the document.
data Plan<Tag: Owned + Copy + Equal> {
  removals: Removals<Tag>,
  runs: read Runs,
  styles: read Styles<Tag>,
}

fn Plan.apply(self, nodes: [Node<Tag>]) -> List<Node<Tag>> {
  proved require @removals.are_sound()
  claim @is_carried_out(@in_nodes(result), @in_nodes(nodes), 0)

  var position = 0, progress = Progress {}
  @unwrap_nodes(nodes, 0, edit position, edit progress)
}

// Nothing can move into a block that no inline element is around, so it needn't be measured.
// Skipping that is faster, but takes more stack for each level, so it stops at this depth.
const direct_depth = 100

// These nodes are inside `depth` blocks, and no inline element.
fn Plan.unwrap_nodes(
  self,
  nodes: [Node<Tag>],
  depth: Int,
  edit position: Int,
  edit progress: Progress,
) -> List<Node<Tag>> {
  proved require @removals.can_go_on(progress, position)
  claim position == old position + @in_nodes(nodes).size and @removals.can_go_on(progress, position)
  claim @is_carried_out(@in_nodes(result), @in_nodes(nodes), old position)

  var unwrapped = List<Node<Tag>>()
  unwrapped.reserve(nodes.size)
  for at, node in nodes {
    invariant position == old position + @in_nodes(nodes[..at]).size
      and @removals.can_go_on(progress, position)
    invariant @is_carried_out(@in_nodes(unwrapped), @in_nodes(nodes[..at]), old position)

    // An importer's release needs this step for some types of tag.
    prove identical(
      @in_nodes(nodes[..at + 1]),
      @in_nodes(nodes[..at]) + items_of(node, @styles, []),
    )
    spec done = @in_nodes(unwrapped)
    @unwrap_node(node, depth, edit position, edit progress, edit unwrapped)
    prove identical(@in_nodes(unwrapped), done + @in_nodes(unwrapped)[done.size..])
    proof @carry_out_in_two_parts(
      done,
      @in_nodes(nodes[..at]),
      @in_nodes(unwrapped)[done.size..],
      items_of(node, @styles, []),
      old position,
    )
  }

  unwrapped
}

fn Plan.unwrap_node(
  self,
  node: Node<Tag>,
  depth: Int,
  edit position: Int,
  edit progress: Progress,
  edit unwrapped: List<Node<Tag>>,
) {
  proved require @removals.can_go_on(progress, position)
  claim position == old position + items_of(node, @styles, []).size
    and @removals.can_go_on(progress, position)
  claim @has_added(unwrapped, old unwrapped, items_of(node, @styles, []), old position)

  match node {
    :text(text) => {
      proof @leave_bare(items_of(node, @styles, []), position)
      unwrapped.push(:text(text))
      position += text.size
    }
    :element(tag, children)
        if depth < direct_depth and @styles.display_of(tag) is :block | :preformatted => {
      position += 1
      inner = @unwrap_nodes(children, depth + 1, edit position, edit progress)
      proof @carry_out_in_block(tag, @in_nodes(inner), @in_nodes(children), old position)
      unwrapped.push(:element(tag, inner))
      position += 1
    }
    :element(_, _) => @narrow(node, edit position, edit progress, edit unwrapped)
  }
}

// Measures an element, and narrows all the inline elements in it at once.
fn Plan.narrow(
  self,
  node: Node<Tag>,
  edit position: Int,
  edit progress: Progress,
  edit unwrapped: List<Node<Tag>>,
) {
  spec before = items_of(node, @styles, [])

  proved require @removals.can_go_on(progress, position)
  claim position == old position + before.size and @removals.can_go_on(progress, position)
  claim @has_added(unwrapped, old unwrapped, before, old position)

  start = position
  shape = @shape_of(node, edit position, edit progress)
  part = @part_of(node, shape, Span { start, end: position })
  if part.is_intact { return unwrapped.push(copy node) }

  spec aims = shape_items(part.shape, start, @styles)
  narrowed = @narrowing().apply(part)
  proof @carry_out_by_narrowing(@in_nodes(narrowed), aims, before, start)
  unwrapped.append(narrowed)
}

fn Plan.narrowing(self) -> Narrowing<Tag> { Narrowing { runs: @runs, styles: @styles } }

fn Plan.parts_of(
  self,
  nodes: [Node<Tag>],
  edit position: Int,
  edit progress: Progress,
) -> List<Part<Tag>> {
  from nodes
  proved require @removals.can_go_on(progress, position)
  claim position == old position + @in_nodes(nodes).size and @removals.can_go_on(progress, position)
  claim @are_parts_for(result, @in_nodes(nodes), old position)

  var parts = List<Part<Tag>>()
  parts.reserve(nodes.size)
  for at, node in nodes {
    invariant position == old position + @in_nodes(nodes[..at]).size
      and @removals.can_go_on(progress, position)
    invariant @are_parts_for(parts, @in_nodes(nodes[..at]), old position)

    // An importer's release needs this step for some types of tag.
    prove identical(
      @in_nodes(nodes[..at + 1]),
      @in_nodes(nodes[..at]) + items_of(node, @styles, []),
    )
    start = position
    shape = @shape_of(node, edit position, edit progress)
    spec done = parts
    @push_part(edit parts, node, shape, Span { start, end: position })
    proof @one_more_part(
      done,
      @in_nodes(nodes[..at]),
      parts[done.size],
      items_of(node, @styles, []),
      old position,
    )
  }

  parts
}

// This keeps the new part out of `parts_of`'s frame, in a build that isn't optimized.
fn Plan.push_part(
  self,
  edit parts: List<Part<Tag>>,
  node: Node<Tag>,
  take shape: Shape<Tag>,
  span: Span,
) {
  from node, shape
  proved require @is_shape_for(shape, span, items_of(node, @styles, []))

  parts.push(@part_of(node, shape, span))
}

fn Plan.part_of(self, node: Node<Tag>, take shape: Shape<Tag>, span: Span) -> Part<Tag> {
  from node, shape
  proved require @is_shape_for(shape, span, items_of(node, @styles, []))
  claim @is_part_for(result, items_of(node, @styles, []), span.start)

  part = Part<Tag>.new(node, shape, span, @runs, @styles)
  proof if part.lead is none { @leave_unseen(items_of(node, @styles, []), span.start) }
  part
}

fn Plan.shape_of(self, node: Node<Tag>, edit position: Int, edit progress: Progress) -> Shape<Tag> {
  from node
  spec before = items_of(node, @styles, [])
  spec start = old position

  proved require @removals.can_go_on(progress, position)
  claim @removals.can_go_on(progress, position)
  claim @is_shape_for(result, Span { start, end: position }, before)

  match node {
    :text(text) => {
      proof @leave_bare(before, start)
      position += text.size
      :text(text)
    }
    :element(tag, children) => match @styles.display_of(tag) {
      :inline => {
        entry = @removals.enter(tag, position, edit progress)
        inner = @parts_of(children, edit position, edit progress)
        kept = @removals.kept_spans(tag, entry, position)
        proof @carry_out_inline(tag, items_in(inner, @styles), @in_nodes(children), start, kept)
        :inline(tag, kept, inner)
      }
      :block | :preformatted => {
        position += 1
        inner = @parts_of(children, edit position, edit progress)
        proof @carry_out_in_block(tag, items_in(inner, @styles), @in_nodes(children), start)
        position += 1
        :block(tag, inner)
      }
      :line_break | :stand_in(_) | :hidden => {
        proof @leave_bare(before, start)
        position += 1
        :whole(node)
      }
    }
  }
}
