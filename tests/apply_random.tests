// Compares `apply` with a model of it, on random documents.

import plaintext { Edit, Node, Range, Replacement, Side, Target }
import random
import ./helpers/model { Cell, Glyph, Tag, cells_of, glyphs_of, offset_of, text_of }
import ./helpers/samples { Pick, Sample, each_sample, first_samples }

fn Sample.glyph_at(self, offset: Int) -> Int {
  var glyph = 0
  while offset_of(@glyphs, glyph) < offset { glyph += 1 }
  glyph
}

// The picks that can be replaced in one call.
fn Sample.replaceable(self) -> List<Pick> {
  var picks = List<Pick>()
  for pick in @picks {
    is_apart = picks.all(other => other.end <= pick.first or pick.end <= other.first)
    if is_apart and @glyphs_in(pick).all(glyph => glyph.cell is not none) { picks.push(pick) }
  }

  picks
}

// Those picks, shuffled with points that aren't inside them. Points often share an offset.
fn Sample.random_targets(self, picks: [Pick], edit rng: random.Rng) -> List<Target> {
  if @glyphs.is_empty() { return [] }
  var targets = picks.map(pick => Target.range(pick.range))
  for glyph in 0..=@glyphs.size {
    if picks.any(pick => pick.first < glyph < pick.end) { continue }
    while rng.below(3) == 0 {
      targets.push(:point(offset_of(@glyphs, glyph), Side.all[rng.below(2)]))
    }
  }

  rng.shuffle(edit targets)
  targets
}

fn random_edits(targets: [Target], edit rng: random.Rng) -> List<Edit<Tag>> {
  var edits = List<Edit<Tag>>()
  for index, target in targets {
    id = -1 - index
    choices: List<Node<Tag>> = [
      :text(""),
      :text(" {index}ü"),
      :element(Tag { kind: :bold, id }, []),
      :element(Tag { kind: :bold, id }, [:text("x"), :element(Tag { kind: :image, id }, [])]),
      :element(Tag { kind: :line_break, id }, []),
      :element(Tag { kind: :note, id }, [:element(Tag { kind: :paragraph, id }, [])]),
    ]

    var content = List<Node<Tag>>()
    for _ in 0..rng.below(4) { content.push(choices[rng.below(choices.size)]) }
    edits.push(Edit { target, content })
  }

  edits
}

// What the edits do to one cell.
data Change {
  before: List<Node<Tag>> = [],
  instead: List<Node<Tag>> = [],
  after: List<Node<Tag>> = [],
  is_removed: Bool = false,
}

fn cell_of(glyph: Glyph) -> Int { glyph.cell else panic("no boundary is edited") }

fn Sample.changes(self, edits: [Edit<Tag>]) -> List<Change> {
  var changes = List.filled(@cells.size, Change {})
  for request in edits {
    match request.target {
      :range(range) => {
        glyphs = @glyphs[@glyph_at(range.start)..@glyph_at(range.end)]
        changes[cell_of(glyphs[0])].instead = request.content
        for glyph in glyphs {
          for at in glyph.swallowed + [cell_of(glyph)] { changes[at].is_removed = true }
        }
      }
      :point(offset, side) => {
        next = @glyph_at(offset)
        has_left = next > 0 and @glyphs[next - 1].cell is not none
        has_right = next < @glyphs.size and @glyphs[next].cell is not none
        is_left = not has_right or (has_left and side is :left)
        neighbor = @glyphs[if is_left { next - 1 } else { next }]
        cell = cell_of(neighbor)
        edit beside = if is_left { changes[cell].after } else { changes[cell].before }
        beside.extend(request.content)
        for at in neighbor.swallowed {
          is_on_side = if is_left { at > cell } else { at < cell }
          if is_on_side and not request.content.is_empty() { changes[at].is_removed = true }
        }
      }
    }
  }

  changes
}

fn Sample.changed(
  self,
  nodes: [Node<Tag>],
  changes: [Change],
  parent: [Int] = [],
) -> List<Node<Tag>> {
  var left = List<Node<Tag>>()
  for index, node in nodes {
    path = parent + [index]
    match node {
      :text("") => left.push(node)
      :element(tag, children) if tag.kind is :bold | :paragraph | :code => {
        inner = @changed(children, changes, path)
        is_emptied = inner.is_empty() and not children.is_empty()
        if not (tag.kind is :bold and is_emptied) { left.push(:element(tag, inner)) }
      }
      else => left.append(@changed_leaf(node, path, changes))
    }
  }

  left
}

// Each cell that's kept becomes a node, and letters are joined again if nothing came between them.
fn Sample.changed_leaf(self, leaf: Node<Tag>, path: [Int], changes: [Change]) -> List<Node<Tag>> {
  var left = List<Node<Tag>>(), last_letter: Int? = none
  for at, cell in @cells {
    if cell.path != path { continue }
    left.extend(changes[at].before + changes[at].instead)
    match cell.content {
      _ if changes[at].is_removed => {}
      :letter(letter) => {
        var text = ""
        if last_letter == left.size - 1 and left.pop() is some(:text(earlier)) { text = earlier }
        last_letter = left.size
        left.push(:text("{text}{letter}"))
      }
      else => left.push(leaf)
    }

    left.extend(changes[at].after)
  }

  left
}

test "ranges and points together give just the tree that the model does" {
  var rng = random.new(1)
  each_sample(sample => {
    edits = random_edits(sample.random_targets(sample.replaceable(), edit rng), edit rng)
    expect sample.view.apply(edits) == sample.changed(sample.view.nodes, sample.changes(edits))
  })
}

test "with no content, the tree is the one that replacing with no text gives" {
  var rng = random.new(2)
  each_sample(sample => {
    picks = sample.replaceable()
    edits = sample.random_targets(picks, edit rng).map(target => Edit<Tag> { target, content: [] })
    deletions = picks.map(pick => Replacement { range: pick.range, text: "" })
    expect sample.view.apply(edits) == sample.view.replace(deletions)
  })
}

// Puts a numbered word at each target, and reads the result. This doesn't use the model's idea of
// which whitespace goes. Words at one offset are alike, so their order doesn't matter.
fn Sample.expect_words(self, targets: [Target]) {
  var edits = List<Edit<Tag>>(), ranges = List<Range>()
  for target in targets {
    range = match target {
      :range(replaced) => replaced
      :point(offset, _) => Range { start: offset, end: offset }
    }

    ranges.push(range)
    edits.push(Edit { target, content: [:text("ü{range.start}")] })
  }

  var expected: Text = @view.text()
  for range in reverse ranges.sorted_by(each => (each.start, each.end)) {
    expected = "{expected[..range.start]}ü{range.start}{expected[range.end..]}"
  }

  expect text_of(glyphs_of(cells_of(@view.apply(edits)))) == expected
}

test "a word at any point, on either side, reads as the old text with that word there" {
  first_samples(300, sample => {
    if sample.glyphs.is_empty() { return }
    for glyph in 0..=sample.glyphs.size {
      for side in Side.all {
        sample.expect_words([:point(offset_of(sample.glyphs, glyph), side)])
      }
    }
  })
}

test "many words read as the old text with each at its point, or in place of its range" {
  has_ranges = each(false, true)
  var rng = random.new(3)
  each_sample(sample => {
    picks = if has_ranges { sample.replaceable() } else { List<Pick>() }
    sample.expect_words(sample.random_targets(picks, edit rng))
  })
}
