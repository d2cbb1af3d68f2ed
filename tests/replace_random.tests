// Compares `replace` with the model, on random documents.

import plaintext { Node, Replacement }
import ./helpers/model { Cell, Tag, cells_of, formatted, glyphs_of, text_of }
import ./helpers/samples { Sample, each_sample }

fn Sample.replacements(self, new_texts: [Text]) -> List<Replacement> {
  List.filled_by(@picks.size, at => Replacement { range: @picks[at].range, text: new_texts[at] })
}

fn Sample.cells_after_replacing(self, new_texts: [Text]) -> List<Cell> {
  var slots: List<List<Cell>> = @cells.map(cell => [cell].list())
  for index, pick in @picks {
    for glyph in @glyphs_in(pick) {
      for at in glyph.swallowed { slots[at] = [] }
      slots[glyph.cell else panic("no boundary is replaced")] = []
    }

    first = @glyphs[pick.first].cell else panic("no boundary is replaced")
    slots[first] =
      new_texts[index].char_list().map(letter => Cell { ..@cells[first], content: :letter(letter) })
  }

  slots.flat_map(cells => cells)
}

test "a replacement changes only its range, or is refused for a reason that's true" {
  new_texts: List<Text> = each(["Xü", "", "Y"], ["", " Z", ""])
  each_sample(sample => {
    picks = sample.picks
    crosses = picks.any(pick => sample.glyphs_in(pick).any(glyph => glyph.cell is none))
    overlaps = picks.any(pick => picks.count(other => other.first <= pick.first < other.end) > 1)
    nodes = sample.view.replace(sample.replacements(new_texts)) catch refusal {
      expect (refusal.reason is :crosses_block and crosses)
        or (refusal.reason is :overlaps and overlaps)
      return
    }

    expect not crosses and not overlaps
    expect formatted(cells_of(nodes)) == formatted(sample.cells_after_replacing(new_texts))
  })
}

// The model shares the code's idea of which whitespace goes with a range. This test doesn't use it.
test "after a replacement by words, a reader sees the old text with just those words changed" {
  each_sample(sample => {
    replacements = sample.replacements(["X", "Yü", "Z z"])
    nodes = sample.view.replace(replacements) catch _ { return }
    var expected: Text = sample.view.text()
    for each in reverse replacements.sorted_by(replacement => replacement.range.start) {
      expected = expected[..each.range.start] + each.text + expected[each.range.end..]
    }

    expect text_of(glyphs_of(cells_of(nodes))) == expected
  })
}

// What's left of some nodes, once only these cells remain. Each cell still has its old path.
fn nodes_left(nodes: [Node<Tag>], cells: [Cell], parent: [Int] = []) -> List<Node<Tag>> {
  var left = List<Node<Tag>>()
  for index, node in nodes {
    path = parent + [index]
    own = cells.filter(cell => cell.path == path)
    text = own.map(cell => if cell.content is :letter(letter) { "{letter}" } else { "" }).join("")
    match node {
      :text("") => left.push(node)
      :element(tag, children) if tag.kind is :bold | :paragraph | :code => {
        inner = nodes_left(children, cells, path)
        is_emptied = inner.is_empty() and not children.is_empty()
        if not (tag.kind is :bold and is_emptied) { left.push(:element(tag, inner)) }
      }
      _ if not text.is_empty() => left.push(:text(text))
      _ if not own.is_empty() => left.push(node)
      else => {}
    }
  }

  left
}

// Unlike cells, whole trees show empty nodes, and where one text node ends and the next begins.
test "a replacement removes just the nodes that it empties, and neither splits nor joins any" {
  new_texts: List<Text> = each(["", "", ""], ["Xü", "", "Y"])
  var accepted = 0
  each_sample(sample => {
    nodes = sample.view.replace(sample.replacements(new_texts)) catch _ { return }
    expect nodes == nodes_left(sample.view.nodes, sample.cells_after_replacing(new_texts))
    accepted += 1
  })

  expect accepted > 1000
}
