// Rebuilds a tree with tags taken off some spans of it, from the innermost elements outward.

import ./narrowing { Narrowing }
import ./parts { Part, Shape, nodes_of, part_of, size_of }
import ./removals { Progress, Removals }
import ./runs { Runs }
import ./tree { Node, Span, Styles }

// Which tags to take off where, and what's known of the document.
pub data Plan<Tag: Owned + Copy + Equal> {
  removals: Removals<Tag>,
  runs: read Runs,
  styles: read Styles<Tag>,
}

pub fn Plan.apply(self, nodes: [Node<Tag>]) -> List<Node<Tag>> {
  var progress = Progress {}
  nodes_of(@unwrap_nodes(nodes, 0, edit progress))
}

fn Plan.unwrap_nodes(
  self,
  nodes: [Node<Tag>],
  start: Int,
  edit progress: Progress,
) -> List<Part<Tag>> {
  var parts = List<Part<Tag>>(), position = start
  for node in nodes {
    next = part_of(@unwrap_node(node, position, edit progress))
    position += next.size
    parts.push(next)
  }

  parts
}

fn Plan.unwrap_node(self, node: Node<Tag>, start: Int, edit progress: Progress) -> Shape<Tag> {
  match node {
    :text(text) => :text(text)
    :element(tag, children) => match @styles.display_of(tag) {
      :inline => {
        entry = @removals.enter(tag, start, edit progress)
        inner = @unwrap_nodes(children, start, edit progress)
        span = Span { start, end: start + size_of(inner) }
        @narrow(tag, inner, span, @removals.kept_spans(tag, entry, span.end))
      }
      :block | :preformatted => :block(tag, @unwrap_nodes(children, start + 1, edit progress))
      :line_break | :stand_in(_) | :hidden => :whole(node)
    }
  }
}

// What's left of an inline element that keeps its tag in these spans.
fn Plan.narrow(
  self,
  tag: Tag,
  take children: List<Part<Tag>>,
  span: Span,
  kept: [Span],
) -> Shape<Tag> {
  if kept == [span] or not @runs.shows_any(span) { return :inline(tag, children) }
  :loose(Narrowing { tag, runs: @runs }.enclose(children, span.start, kept))
}
