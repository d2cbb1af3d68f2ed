// Compares `unwrap` with the model, on random documents.

import plaintext { Node, Range, View, Wrapping }
import random
import ./helpers/model {
  Cell, Tag, any_goes_through, cells_of, display_of, formatted, glyphs_of, seen_cells, text_of,
}
import ./helpers/samples { Pick, Sample, each_nested_sample, each_sample }

// A document, and the tags to take off its picks.
data Trial { sample: Sample, asked: List<(Pick, Tag)> }

// The inline elements share `id_count` tags. With a few, matching elements nest.
fn retagged(nodes: [Node<Tag>], id_count: Int) -> List<Node<Tag>> {
  nodes.map(node => match node {
    :text(_) => node
    :element(tag, children) => {
      id = if tag.kind is :bold { tag.id % id_count } else { tag.id }
      Node<Tag>.element(Tag { ..tag, id }, retagged(children, id_count))
    }
  })
}

const all_different = 1000

fn each_trial<E>(id_count: Int, examine: fn(Trial) fails E) fails E {
  var rng = random.new(4)
  each_sample(drawn => examine(Trial.new(drawn, id_count, edit rng)))
  each_nested_sample(drawn => examine(Trial.new(drawn, id_count, edit rng)))
}

// The document goes inside one more inline element, so that every pick has a tag to lose.
fn Trial.new(drawn: Sample, id_count: Int, edit rng: random.Rng) -> Trial {
  outermost = Tag { kind: :bold, id: 0 }
  nodes: List<Node<Tag>> = [:element(outermost, retagged(drawn.view.nodes, id_count))]
  sample = Sample { ..drawn, view: View<Tag>.new(nodes, display_of), cells: cells_of(nodes) }
  var asked = List<(Pick, Tag)>()
  for pick in sample.picks {
    for tag in Set.of(sample.cells.flat_map(cell => cell.enclosing)) {
      if tag.kind is :bold and rng.below(2) == 0 { asked.push((pick, tag)) }
    }
  }

  Trial { sample, asked }
}

fn Trial.unwrapped(self) -> List<Node<Tag>> {
  @sample.view.unwrap(@asked.map(((pick, tag)) => Wrapping { range: pick.range, tag }))
}

// The visible cells that a tag is to come off.
fn Trial.losing(self, tag: Tag) -> List<Int> {
  @asked
    .filter(request => request.1 == tag)
    .flat_map(request => seen_cells(@sample.glyphs_in(request.0)))
}

// Whether each visible cell in a block keeps a tag.
fn Trial.keeping(self, tag: Tag, block: Tag) -> List<Bool> {
  losing = @losing(tag)
  seen_cells(@sample.glyphs)
    .filter(at => @sample.cells[at].enclosing.has(block))
    .map(at => not losing.has(at))
}

// What encloses a visible cell afterward. An element moves inside a block that only partly keeps
// it. It takes along those between it and the block, and they all go on down into the blocks there.
fn Trial.expected_tags(self, at: Int) -> List<Tag> {
  var settled = List<Tag>(), moved = List<Tag>(), standing = List<Tag>()
  for tag in @sample.cells[at].enclosing {
    if tag.kind is :bold {
      standing.push(tag)
      continue
    }

    moved.retain(outer => @keeping(outer, tag).has(true))
    for outer in replace(edit standing, []) {
      keeping = @keeping(outer, tag)
      if not keeping.has(true) { continue }
      if moved.is_empty() and not keeping.has(false) {
        settled.push(outer)
      } else {
        moved.push(outer)
      }
    }

    settled.push(tag)
  }

  settled + (moved + standing).filter(tag => not @losing(tag).has(at))
}

test "each visible character loses the tags of its ranges, and keeps the others" {
  var moved = 0
  each_trial(each(2, all_different), trial => {
    after = cells_of(trial.unwrapped())
    expect text_of(glyphs_of(after)) == text_of(trial.sample.glyphs)
    for at in seen_cells(trial.sample.glyphs) {
      tags = after[at].enclosing
      expect tags == trial.expected_tags(at)
      if tags != trial.sample.cells[at].enclosing.filter(tag => tags.has(tag)) { moved += 1 }
    }
  })

  expect moved > 300
}

test "each visible character's remaining inline elements nest in the same order" {
  each_trial(each(2, all_different), trial => {
    after = cells_of(trial.unwrapped())
    for at in seen_cells(trial.sample.glyphs) {
      now = after[at].enclosing.filter(tag => tag.kind is :bold)
      expect now == trial.sample.cells[at].enclosing.filter(tag => now.has(tag))
    }
  })
}

// The inline elements between the block that has this edge and the next block outside it.
fn elements_between(edge: Cell) -> [Tag] {
  outer = edge.enclosing[..edge.enclosing.size - 1]
  outer[(outer.find_last_where(tag => tag.kind is not :bold) else -1) + 1..]
}

test "no element comes to be between two nested blocks" {
  each_trial(each(2, all_different), trial => {
    after = cells_of(trial.unwrapped())
    for at, cell in trial.sample.cells {
      if cell.content is not :edge { continue }
      now = elements_between(after[at])
      was = elements_between(cell)
      for tag in now {
        expect now.count(other => other == tag) <= was.count(other => other == tag)
      }
    }
  })
}

test "whatever isn't in or beside a tag's ranges keeps it, even if it can't be seen" {
  each_trial(each(2, all_different), trial => {
    before = trial.sample.cells
    after = cells_of(trial.unwrapped())
    expect after.map(cell => cell.content) == before.map(cell => cell.content)

    seen = seen_cells(trial.sample.glyphs)
    for at, cell in before {
      left = seen.last_where(other => other <= at) else 0
      right = seen.first_where(other => other >= at) else before.size - 1
      for tag in cell.enclosing {
        // A block that partly loses a tag comes out of that element whole.
        is_near = trial.losing(tag).any(
          other => left <= other <= right
            or before[left..=right].any(near => is_edge_around(near, before[other]))
        )
        if is_near or before[left..=right].any(near => trial.moves_past(near, tag)) { continue }
        expect count_of(tag, after[at]) == count_of(tag, cell)
      }

      for tag in after[at].enclosing { expect count_of(tag, after[at]) <= count_of(tag, cell) }
    }
  })
}

// Whether this is the edge of a block that the tag has moved into, or of one inside such a block.
fn Trial.moves_past(self, edge: Cell, tag: Tag) -> Bool {
  if edge.content is not :edge { return false }
  for depth, block in edge.enclosing {
    if block.kind is :bold { continue }
    own = edge.enclosing.find_last_where(other => other == tag) else continue
    for outer in edge.enclosing[..min(own + 1, depth)] {
      keeping = @keeping(outer, block)
      if keeping.has(true) and keeping.has(false) { return true }
    }
  }

  false
}

fn count_of(tag: Tag, cell: Cell) -> Int { cell.enclosing.count(each => each == tag) }

fn is_edge_around(edge: Cell, cell: Cell) -> Bool {
  edge.content is :edge and cell.path.starts_with(edge.path)
}

test "unwrapping splits text only where what encloses it changes, and joins none" {
  each_trial(each(2, all_different), trial => {
    trial.sample.expect_only_needed_splits(trial.unwrapped())
  })
}

// The tags of the elements that have nothing visible, and none for each empty text node.
fn blanks(nodes: [Node<Tag>], seen: [List<Int>], parent: [Int] = []) -> List<Tag?> {
  var found = List<Tag?>()
  for index, node in nodes {
    path = parent + [index]
    if node is :text("") { found.push(none) }
    :element(tag, children) = node else continue
    if not any_goes_through(seen, path) { found.push(tag) }
    found.append(blanks(children, seen, path))
  }

  found
}

fn blanks_in(nodes: [Node<Tag>]) -> List<Tag?> {
  cells = cells_of(nodes)
  blanks(nodes, seen_cells(glyphs_of(cells)).map(at => cells[at].path))
}

test "unwrapping neither makes nor drops an empty text, or an element with nothing visible" {
  each_trial(each(2, all_different), trial => {
    expect blanks_in(trial.unwrapped()) == blanks_in(trial.sample.view.nodes)
  })
}

fn expect_no_twins(nodes: [Node<Tag>]) {
  for index, node in nodes {
    :element(tag, children) = node else continue
    expect not (nodes.get(index + 1) is some(:element(next, _)) and next == tag)
    expect_no_twins(children)
  }
}

test "no element is split into parts that lie side by side" {
  each_trial(all_different, trial => expect_no_twins(trial.unwrapped()))
}

test "the tree is the same if each character has a range of its own, and they're listed backward" {
  each_trial(each(2, all_different), trial => {
    var requests = List<Wrapping<Tag>>()
    for (pick, tag) in trial.asked {
      var start = pick.range.start
      for glyph in trial.sample.glyphs_in(pick) {
        requests.push(Wrapping { range: Range { start, end: start + glyph.text.size }, tag })
        start += glyph.text.size
      }
    }

    expect trial.sample.view.unwrap(requests.reversed()) == trial.unwrapped()
  })
}

test "ranges that don't have their tags change nothing" {
  each_trial(3, trial => {
    nodes = trial.unwrapped()
    again = Trial {
      ..trial,
      sample: Sample { ..trial.sample, view: View<Tag>.new(nodes, display_of) },
    }

    expect again.unwrapped() == nodes
  })
}

test "unwrapping undoes wrapping, apart from where text was split" {
  id_count = each(1, 3)
  each_sample(sample => {
    requests = List.filled_by(sample.picks.size, at => Wrapping {
      range: sample.picks[at].range,
      tag: Tag { kind: :bold, id: -1 - at % id_count },
    })

    nodes = View<Tag>.new(sample.view.wrap(requests), display_of).unwrap(requests)
    expect formatted(cells_of(nodes)) == formatted(sample.cells)
  })
}
