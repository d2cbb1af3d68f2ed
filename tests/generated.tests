// Compares the package with the model, on random documents.

import plaintext { Node, Origin, Range, Refusal, Replacement, View, Wrapping }
import ./model { Cell, Content, Glyph, Kind, Tag, cells_of, display_of, glyphs_of, text_of }
import ./samples { Sample, each_sample }

fn formatted(cells: [Cell]) -> List<(Content, List<Tag>)> {
  cells.map(cell => (cell.content, cell.enclosing))
}

test "the text is what a reader sees" {
  each_sample(sample => { expect sample.view.text() == text_of(sample.glyphs) })
}

test "each byte leads back to where it came from" {
  each_sample(sample => {
    for pick in sample.picks {
      var expected = List<(Int, List<Int>, Int?)>(), at = pick.range.start
      for glyph in sample.glyphs_in(pick) {
        for step in 0..glyph.text.size {
          cell = sample.cells[glyph.cell else continue]
          expected.push((at + step, cell.path, cell.offset.map(offset => offset + step)))
        }

        at += glyph.text.size
      }

      var found = List<(Int, List<Int>, Int?)>()
      for origin in sample.view.origins(pick.range) {
        for step in 0..origin.range.end - origin.range.start {
          found.push(
            (origin.range.start + step, origin.path, origin.offset.map(offset => offset + step))
          )
        }
      }

      expect found == expected
    }
  })
}

test "the tags along a path are those of the elements that it goes through" {
  each_sample(sample => {
    for cell in sample.cells {
      own: List<Tag> = if cell.content is :whole(tag, _) { [tag] } else { [] }
      expect sample.view.tags_along(cell.path) == cell.enclosing + own
    }
  })
}

fn Sample.replacements(self, new_texts: [Text]) -> List<Replacement> {
  List.filled_by(@picks.size, at => Replacement { range: @picks[at].range, text: new_texts[at] })
}

fn Sample.cells_after_replacing(self, new_texts: [Text]) -> List<Cell> {
  var slots: List<List<Cell>> = @cells.map(cell => [cell].list())
  for index, pick in @picks {
    for glyph in @glyphs_in(pick) {
      for at in glyph.swallowed { slots[at] = [] }
      slots[glyph.cell else panic("no boundary is replaced")] = []
    }

    first = @glyphs[pick.first].cell else panic("no boundary is replaced")
    slots[first] =
      new_texts[index].char_list().map(letter => Cell { ..@cells[first], content: :letter(letter) })
  }

  slots.flat_map(cells => cells)
}

test "a replacement changes only its range, or is refused for a reason that's true" {
  new_texts: List<Text> = each(["Xü", "", "Y"], ["", " Z", ""])
  each_sample(sample => {
    picks = sample.picks
    crosses = picks.any(pick => sample.glyphs_in(pick).any(glyph => glyph.cell is none))
    overlaps = picks.any(pick => picks.count(other => other.first <= pick.first < other.end) > 1)
    nodes = sample.view.replace(sample.replacements(new_texts)) catch refusal {
      expect (refusal.reason is :crosses_block and crosses)
        or (refusal.reason is :overlaps and overlaps)
      return
    }

    expect not crosses and not overlaps
    expect formatted(cells_of(nodes)) == formatted(sample.cells_after_replacing(new_texts))
  })
}

// The model shares the code's idea of which whitespace goes with a range. This test doesn't use it.
test "after a replacement by words, a reader sees the old text with just those words changed" {
  each_sample(sample => {
    replacements = sample.replacements(["X", "Yü", "Z z"])
    nodes = sample.view.replace(replacements) catch _ { return }
    var expected: Text = sample.view.text()
    for each in reverse replacements.sorted_by(replacement => replacement.range.start) {
      expected = expected[..each.range.start] + each.text + expected[each.range.end..]
    }

    expect text_of(glyphs_of(cells_of(nodes))) == expected
  })
}

// What's left of some nodes, once only these cells remain. Each cell still has its old path.
fn nodes_left(nodes: [Node<Tag>], cells: [Cell], parent: [Int] = []) -> List<Node<Tag>> {
  var left = List<Node<Tag>>()
  for index, node in nodes {
    path = parent + [index]
    own = cells.filter(cell => cell.path == path)
    text = own.map(cell => if cell.content is :letter(letter) { "{letter}" } else { "" }).join("")
    match node {
      :text("") => left.push(node)
      :element(tag, children) if tag.kind is :bold | :paragraph | :code => {
        inner = nodes_left(children, cells, path)
        is_emptied = inner.is_empty() and not children.is_empty()
        if not (tag.kind is :bold and is_emptied) { left.push(:element(tag, inner)) }
      }
      _ if not text.is_empty() => left.push(:text(text))
      _ if not own.is_empty() => left.push(node)
      else => {}
    }
  }

  left
}

// Unlike cells, whole trees show empty nodes, and where one text node ends and the next begins.
test "a replacement removes just the nodes that it empties, and neither splits nor joins any" {
  new_texts: List<Text> = each(["", "", ""], ["Xü", "", "Y"])
  var accepted = 0
  each_sample(sample => {
    nodes = sample.view.replace(sample.replacements(new_texts)) catch _ { return }
    expect nodes == nodes_left(sample.view.nodes, sample.cells_after_replacing(new_texts))
    accepted += 1
  })

  expect accepted > 1000
}

fn wrapper(pick_index: Int) -> Tag { Tag { kind: :bold, id: -1 - pick_index } }

fn Sample.wrapped(self) -> List<Node<Tag>> {
  @view.wrap(List.filled_by(@picks.size, at => Wrapping {
    range: @picks[at].range,
    tag: wrapper(at),
  }))
}

test "wrapping never changes the visible text" {
  each_sample(sample => {
    expect text_of(glyphs_of(cells_of(sample.wrapped()))) == text_of(sample.glyphs)
  })
}

test "a wrapper goes around all that's seen of its range, and nothing else changes" {
  each_sample(sample => {
    var cells = cells_of(sample.wrapped())
    for index, pick in sample.picks {
      seen = sample.glyphs_in(pick).filter_map(glyph => glyph.cell)
      for at, cell in cells {
        count = cell.enclosing.count(tag => tag == wrapper(index))
        is_between = seen.any(each => each < at) and seen.any(each => each > at)
        if seen.has(at) {
          expect count == 1
        } else {
          expect count <= if is_between { 1 } else { 0 }
        }
      }
    }

    for edit cell in cells { cell.enclosing.retain(tag => tag.id > 0) }
    expect formatted(cells) == formatted(sample.cells)
  })
}

test "wrapping splits text only where a wrapper begins or ends, and joins none" {
  each_sample(sample => {
    before = sample.cells
    after = cells_of(sample.wrapped())
    for at in 1..before.size {
      was_one_node = before[at - 1].path == before[at].path
      is_one_node = after[at - 1].path == after[at].path
      expect is_one_node == (was_one_node and after[at - 1].enclosing == after[at].enclosing)
    }
  })
}

fn elements_of(nodes: [Node<Tag>]) -> List<Tag> {
  nodes.flat_map(node => match node {
    :text(_) => List<Tag>()
    :element(tag, children) => [tag] + elements_of(children)
  })
}

test "wrapping neither splits nor drops an element, and puts no block in a wrapper" {
  each_sample(sample => {
    nodes = sample.wrapped()
    expect elements_of(nodes).filter(tag => tag.id > 0) == elements_of(sample.view.nodes)
    for cell in cells_of(nodes) {
      if cell.content is :edge { expect cell.enclosing.all(tag => tag.id > 0) }
    }
  })
}

// The elements around each empty text node, apart from wrappers.
fn empty_texts(nodes: [Node<Tag>], enclosing: [Tag] = []) -> List<List<Tag>> {
  nodes.flat_map(node => match node {
    :text("") => [enclosing.filter(tag => tag.id > 0)].list()
    :text(_) => List<List<Tag>>()
    :element(tag, children) => empty_texts(children, enclosing + [tag])
  })
}

test "wrapping keeps each empty text node, in the same elements" {
  each_sample(sample => {
    expect empty_texts(sample.wrapped()) == empty_texts(sample.view.nodes)
  })
}

test "wrappers nest by their ranges' starts, then their lengths, then their order in the list" {
  each_sample(sample => {
    picks = sample.picks
    outermost_first = List
      .filled_by(picks.size, at => at)
      .sorted_by(at => (picks[at].first, -picks[at].end, at))
      .map(wrapper)
    for cell in cells_of(sample.wrapped()) {
      found = cell.enclosing.filter(tag => tag.id < 0)
      expect found == outermost_first.filter(tag => found.has(tag))
    }
  })
}

// `seen` and `edges` have the paths of what's visible, and of the blocks.
fn expect_tight_wrappers(nodes: [Node<Tag>], parent: [Int], seen: [List<Int>], edges: [List<Int>]) {
  var previous: Tag? = none
  for index, node in nodes {
    path = parent + [index]
    var this: Tag? = none
    if node is :element(tag, children) {
      expect_tight_wrappers(children, path, seen, edges)
      if tag.id < 0 {
        expect leads_to_any(path + [0], seen) and leads_to_any(path + [children.size - 1], seen)
        expect previous != tag
        this = tag
      }
    }

    if leads_to_any(path, seen) or leads_to_any(path, edges) { previous = this }
  }
}

fn leads_to_any(start: [Int], paths: [List<Int>]) -> Bool {
  paths.any(path => path.first_items(start.size) == start)
}

test "a wrapper begins and ends with something seen, and what's unseen doesn't cut it in two" {
  each_sample(sample => {
    nodes = sample.wrapped()
    cells = cells_of(nodes)
    seen = sample.glyphs.filter_map(glyph => glyph.cell).map(at => cells[at].path)
    edges = cells.filter(cell => cell.content is :edge).map(cell => cell.path)
    expect_tight_wrappers(nodes, [], seen, edges)
  })
}
