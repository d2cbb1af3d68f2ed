// Leads from the visible text back to the nodes.

import ./layout { Layout, has_addresses }
import ./runs { Range }
import ./tree { Node, Styles }

import ./proofs/terms/items { items }
import ./proofs/terms/paths { Address, address_finds_thing, is_shown_whole, leads_to, node_at }
import ./proofs/terms/tracing { is_traced, is_whitespace, things }

// Says that a range of the view's text came from one node.
// - `path`: the index of a node of the document, then of one of its children, and so on.
// - `offset`: where the range's bytes begin in that node's text, or none if the node is a line
//   break or has a stand-in. A collapsed space comes from the first of its whitespace characters.
pub data Origin { range: Range, path: List<Int>, offset: Int? }

// Where the origin says that the view's byte at an offset is.
pub spec fn Origin.address_of(self, at: Int) -> Address {
  Address {
    path: @path,
    offset: if @offset is some(first) { first + at - @range.start } else { 0 },
  }
}

// The origins are in order, and have each byte from `start` up to `end` once, apart from
// boundaries.
pub spec fn cover(origins: [Origin], start: Int, end: Int, layout: Layout) -> Bool {
  (every origin in origins {
    start <= origin.range.start < origin.range.end <= end and agrees(origin, layout)
  })
    and (every at in 1..origins.size { origins[at - 1].range.end <= origins[at].range.start })
    and every at, source in layout.runs.sources {
      if start <= at < end and source.kind is not :boundary {
        origins.any(origin => origin.range.start <= at < origin.range.end)
      }
    }
}

// The origin has the addresses that the layout gives its bytes.
pub spec fn agrees(origin: Origin, layout: Layout) -> Bool {
  every at, source in layout.runs.sources {
    if origin.range.start <= at < origin.range.end {
      address = layout.places.address_of(source.position)
      match source.kind {
        :characters => origin.offset is not none and address == origin.address_of(at)
        :element => origin.offset is none and address.path == origin.path
        :boundary => false
      }
    }
  }
}

// The origin's path and offset are those of the positions that every call which edits the tree
// takes its bytes to have. Following them through the tree finds those bytes, or the whitespace
// that collapsed to them, or else a line break or a stand-in.
pub spec fn leads_back<Tag: Owned>(
  origin: Origin,
  layout: Layout,
  nodes: [Node<Tag>],
  styles: Styles<Tag>,
) -> Bool {
  every at in 0..layout.text.size {
    if origin.range.start <= at < origin.range.end {
      leads_back_at(at, origin, layout, nodes, styles)
    }
  }
}

spec fn leads_back_at<Tag: Owned>(
  at: Int,
  origin: Origin,
  layout: Layout,
  nodes: [Node<Tag>],
  styles: Styles<Tag>,
) -> Bool {
  require 0 <= at < layout.text.size

  address = origin.address_of(at)
  node = node_at(nodes, origin.path) else return false
  leads_to(address, 0, nodes, layout.runs.sources[at].position, styles)
    and if origin.offset is none {
      is_shown_whole(node, styles)
    } else {
      has_byte(node, address.offset, layout.text.bytes[at])
    }
}

spec fn has_byte<Tag: Owned>(node: Node<Tag>, offset: Int, shown: u8) -> Bool {
  node is :text(text)
    and text.bytes.get(offset) is some(byte)
    and (shown == byte or (shown == ' ' and is_whitespace(:byte(byte))))
}

pub proof fn agreeing_origin_leads_back<Tag: Owned>(
  origin: Origin,
  layout: Layout,
  nodes: [Node<Tag>],
  styles: Styles<Tag>,
) {
  require is_traced(layout.text, layout.runs.sources, things(items(nodes, styles, [])))
  require has_addresses(layout.places, [], 0, nodes, styles), agrees(origin, layout)
  claim leads_back(origin, layout, nodes, styles)

  prove every at in 0..layout.text.size {
    if origin.range.start <= at < origin.range.end {
      leads_back_at(at, origin, layout, nodes, styles)
    }
  } by {
    source = layout.runs.sources[at]
    address = layout.places.address_of(source.position)
    address_finds_thing(address, 0, nodes, source.position, styles)
  }
}

pub fn of_range(layout: Layout, range: Range) -> List<Origin> {
  proved require layout.runs.covers(range)
  claim cover(result, range.start, range.end, layout)

  var origins = List<Origin>()
  runs = layout.runs.overlapping(range)
  for done, run in runs {
    invariant cover(
      origins,
      range.start,
      if done == 0 { range.start } else { min(range.end, runs[done - 1].range.end) },
      layout,
    )

    prove max(range.start, run.range.start)
      == if done == 0 { range.start } else { min(range.end, runs[done - 1].range.end) }
    prove every at in run.range.start..run.range.end {
      layout.runs.sources[at] == run.source_of(at)
    }

    if run.kind is :boundary { continue }
    var rest = Range {
      start: max(range.start, run.range.start),
      end: min(range.end, run.range.end),
    }

    if run.kind is :element {
      origins.push(Origin {
        range: rest,
        path: layout.places.locate(run.position).path,
        offset: none,
      })

      continue
    }

    // A run of characters may go on through several text nodes.
    while rest.start < rest.end {
      invariant max(range.start, run.range.start) <= rest.start <= rest.end
        and rest.end == min(range.end, run.range.end)
      invariant cover(origins, range.start, rest.start, layout)

      position = run.position_of(rest.start)
      node = layout.places.locate(position)
      var part = rest
      if node.next_position is some(next) {
        part.end = min(part.end, part.start + (next - position))
      }

      origins.push(Origin { range: part, path: node.path, offset: position - node.position })
      rest.start = part.end
    }
  }

  origins
}

pub fn tags_along<Tag: Owned + Copy>(nodes: [Node<Tag>], path: [Int]) -> List<Tag>? {
  var tags = List<Tag>(), siblings = nodes
  for index in path {
    match try siblings.get(index) {
      :text(_) => siblings = []
      :element(tag, children) => {
        tags.push(tag)
        siblings = children
      }
    }
  }

  tags
}
