// Leads from the visible text back to the nodes.

import ./layout { Layout }
import ./runs { Range }
import ./tree { Node }

// Says that a range of the view's text came from one node.
// - `path`: the index of a node of the document, then of one of its children, and so on.
// - `offset`: where the range's bytes begin in that node's text, or none if the node is a line
//   break or has a stand-in. A collapsed space comes from the first of its whitespace characters.
pub data Origin { range: Range, path: List<Int>, offset: Int? }

pub fn of_range(layout: Layout, range: Range) -> List<Origin> {
  var origins = List<Origin>()
  for run in layout.runs.overlapping(range) {
    if run.kind is :boundary { continue }
    var rest = Range {
      start: max(range.start, run.range.start),
      end: min(range.end, run.range.end),
    }

    if run.kind is :element {
      origins.push(Origin {
        range: rest,
        path: layout.places.locate(run.position).path,
        offset: none,
      })

      continue
    }

    // A run of characters may go on through several text nodes.
    while rest.start < rest.end {
      position = run.position_of(rest.start)
      node = layout.places.locate(position)
      var part = rest
      if node.next_position is some(next) {
        part.end = min(part.end, part.start + (next - position))
      }

      origins.push(Origin { range: part, path: node.path, offset: position - node.position })
      rest.start = part.end
    }
  }

  origins
}

pub fn tags_along<Tag: Owned + Copy>(nodes: [Node<Tag>], path: [Int]) -> List<Tag>? {
  var tags = List<Tag>(), siblings = nodes
  for index in path {
    match try siblings.get(index) {
      :text(_) => siblings = []
      :element(tag, children) => {
        tags.push(tag)
        siblings = children
      }
    }
  }

  tags
}
