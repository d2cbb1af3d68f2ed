// Compares `wrap` with the model, on random documents.

import plaintext { Node, Wrapping }
import ./helpers/model {
  Tag, any_goes_through, cells_of, formatted, glyphs_of, seen_cells, text_of,
}
import ./helpers/samples { Sample, each_sample }

fn wrapper(pick_index: Int) -> Tag { Tag { kind: :bold, id: -1 - pick_index } }

fn Sample.wrapped(self) -> List<Node<Tag>> {
  @view.wrap(List.filled_by(@picks.size, at => Wrapping {
    range: @picks[at].range,
    tag: wrapper(at),
  }))
}

test "wrapping never changes the visible text" {
  each_sample(sample => {
    expect text_of(glyphs_of(cells_of(sample.wrapped()))) == text_of(sample.glyphs)
  })
}

test "a wrapper goes around all that's seen of its range, and nothing else changes" {
  each_sample(sample => {
    var cells = cells_of(sample.wrapped())
    for index, pick in sample.picks {
      seen = seen_cells(sample.glyphs_in(pick))
      for at, cell in cells {
        count = cell.enclosing.count(tag => tag == wrapper(index))
        is_between = seen.any(each => each < at) and seen.any(each => each > at)
        if seen.has(at) {
          expect count == 1
        } else {
          expect count <= if is_between { 1 } else { 0 }
        }
      }
    }

    for edit cell in cells { cell.enclosing.retain(tag => tag.id > 0) }
    expect formatted(cells) == formatted(sample.cells)
  })
}

test "wrapping splits text only where a wrapper begins or ends, and joins none" {
  each_sample(sample => sample.expect_only_needed_splits(sample.wrapped()))
}

fn elements_of(nodes: [Node<Tag>]) -> List<Tag> {
  nodes.flat_map(node => match node {
    :text(_) => List<Tag>()
    :element(tag, children) => [tag] + elements_of(children)
  })
}

test "wrapping neither splits nor drops an element, and puts no block in a wrapper" {
  each_sample(sample => {
    nodes = sample.wrapped()
    expect elements_of(nodes).filter(tag => tag.id > 0) == elements_of(sample.view.nodes)
    for cell in cells_of(nodes) {
      if cell.content is :edge { expect cell.enclosing.all(tag => tag.id > 0) }
    }
  })
}

// The elements around each empty text node, apart from wrappers.
fn empty_texts(nodes: [Node<Tag>], enclosing: [Tag] = []) -> List<List<Tag>> {
  nodes.flat_map(node => match node {
    :text("") => [enclosing.filter(tag => tag.id > 0)].list()
    :text(_) => List<List<Tag>>()
    :element(tag, children) => empty_texts(children, enclosing + [tag])
  })
}

test "wrapping keeps each empty text node, in the same elements" {
  each_sample(sample => {
    expect empty_texts(sample.wrapped()) == empty_texts(sample.view.nodes)
  })
}

test "wrappers nest by their ranges' starts, then their lengths, then their order in the list" {
  each_sample(sample => {
    picks = sample.picks
    outermost_first = List
      .filled_by(picks.size, at => at)
      .sorted_by(at => (picks[at].first, -picks[at].end, at))
      .map(wrapper)
    for cell in cells_of(sample.wrapped()) {
      found = cell.enclosing.filter(tag => tag.id < 0)
      expect found == outermost_first.filter(tag => found.has(tag))
    }
  })
}

// `seen` and `edges` have the paths of what's visible, and of the blocks.
fn expect_tight_wrappers(nodes: [Node<Tag>], parent: [Int], seen: [List<Int>], edges: [List<Int>]) {
  var previous: Tag? = none
  for index, node in nodes {
    path = parent + [index]
    var this: Tag? = none
    if node is :element(tag, children) {
      expect_tight_wrappers(children, path, seen, edges)
      if tag.id < 0 {
        expect any_goes_through(seen, path + [0])
          and any_goes_through(seen, path + [children.size - 1])
        expect previous != tag
        this = tag
      }
    }

    if any_goes_through(seen, path) or any_goes_through(edges, path) { previous = this }
  }
}

test "a wrapper begins and ends with something seen, and what's unseen doesn't cut it in two" {
  each_sample(sample => {
    nodes = sample.wrapped()
    cells = cells_of(nodes)
    seen = seen_cells(sample.glyphs).map(at => cells[at].path)
    edges = cells.filter(cell => cell.content is :edge).map(cell => cell.path)
    expect_tight_wrappers(nodes, [], seen, edges)
  })
}
