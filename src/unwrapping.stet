// Rebuilds a tree with tags taken off some spans of it, from the innermost elements outward.

part proofs/unwrapping

import ./items {
  Item, are_in_same_blocks, between_edges, inside, is_in_same_blocks, items, items_of, tagged,
}
import ./marks { ranges_at, stand_for, tag_indexes_at }
import ./narrowing { Narrowing }
import ./parts {
  Part, Shape, are_sound, is_sound, items_in, nodes_of, part_of, shape_items, size_of,
}
import ./removals { Progress, Removals }
import ./runs { Range, Runs }
import ./stripping { are_same_elements, compare_soundly, is_unwrapped, tags_left }
import ./tracing { is_traced, things }
import ./tree { Node, Span, Styles, any_has, are_apart }

// Which tags to take off where, and what's known of the document.
pub data Plan<Tag: Owned + Copy + Equal> {
  removals: Removals<Tag>,
  runs: read Runs,
  styles: read Styles<Tag>,
}

pub fn Plan.apply(self, nodes: [Node<Tag>]) -> List<Node<Tag>> {
  proved require @removals.are_sound()
  claim @is_carried_out(@in_nodes(result), @in_nodes(nodes), 0)

  var progress = Progress {}
  nodes_of(@unwrap_nodes(nodes, 0, edit progress))
}

fn Plan.unwrap_nodes(
  self,
  nodes: [Node<Tag>],
  start: Int,
  edit progress: Progress,
) -> List<Part<Tag>> {
  proved require @removals.can_go_on(progress, start)
  claim @removals.can_go_on(progress, start + @in_nodes(nodes).size)
  claim are_sound(result, @styles)
    and @is_carried_out(items_in(result, @styles), @in_nodes(nodes), start)

  var parts = List<Part<Tag>>(), position = start
  for at, node in nodes {
    invariant position == start + @in_nodes(nodes[..at]).size
      and @removals.can_go_on(progress, position)
    invariant are_sound(parts, @styles)
      and @is_carried_out(items_in(parts, @styles), @in_nodes(nodes[..at]), start)

    // An importer's release needs this step for some types of tag.
    prove identical(
      @in_nodes(nodes[..at + 1]),
      @in_nodes(nodes[..at]) + items_of(node, @styles, []),
    )
    next = part_of(@unwrap_node(node, position, edit progress))
    proof @carry_out_in_two_parts(
      items_in(parts, @styles),
      @in_nodes(nodes[..at]),
      shape_items(next.shape, @styles),
      items_of(node, @styles, []),
      start,
    )
    position += next.size
    parts.push(next)
  }

  parts
}

fn Plan.unwrap_node(self, node: Node<Tag>, start: Int, edit progress: Progress) -> Shape<Tag> {
  proved require @removals.can_go_on(progress, start)
  claim @removals.can_go_on(progress, start + items_of(node, @styles, []).size)
  claim is_sound(result, @styles)
    and @is_carried_out(shape_items(result, @styles), items_of(node, @styles, []), start)

  match node {
    :text(text) => :text(text)
    :element(tag, children) => match @styles.display_of(tag) {
      :inline => {
        entry = @removals.enter(tag, start, edit progress)
        inner = @unwrap_nodes(children, start, edit progress)
        span = Span { start, end: start + size_of(inner) }
        kept = @removals.kept_spans(tag, entry, span.end)
        spec unwrapped = inner
        shape = Narrowing { tag, runs: @runs, styles: @styles }.apply(inner, span, kept)
        proof @carry_out_inline(
          tag,
          shape_items(shape, @styles),
          items_in(unwrapped, @styles),
          @in_nodes(children),
          start,
          kept,
        )
        shape
      }
      :block | :preformatted => {
        inner = @unwrap_nodes(children, start + 1, edit progress)
        proof @carry_out_in_block(tag, items_in(inner, @styles), @in_nodes(children), start)
        :block(tag, inner)
      }
      :line_break | :stand_in(_) | :hidden => :whole(node)
    }
  }
}
