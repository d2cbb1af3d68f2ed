// Random documents, each with its model and a few ranges that may be wrapped.

import plaintext { Node, Range, View }
import random
import ./model { Cell, Glyph, Kind, Tag, cells_of, display_of, glyphs_of, offset_of }

const texts: List<Text> = ["", "a", "bé", " ", " \n", " c", "d  e ", "\nf g"]
const all_kinds: List<Kind> = [:bold, :bold, :bold, :bold] + Kind.all
const nesting_kinds: List<Kind> = [:bold, :bold, :bold, :paragraph, :paragraph, :note]

fn random_nodes(
  edit rng: random.Rng,
  edit next_id: Int,
  kinds: [Kind],
  depth: Int,
) -> List<Node<Tag>> {
  var nodes = List<Node<Tag>>()
  for _ in 0..rng.below(depth + 3) {
    if depth == 0 or rng.below(2) == 0 {
      nodes.push(:text(texts[rng.below(texts.size)]))
    } else {
      next_id += 1
      tag = Tag { kind: kinds[rng.below(kinds.size)], id: next_id }
      nodes.push(:element(tag, random_nodes(edit rng, edit next_id, kinds, depth - 1)))
    }
  }

  nodes
}

pub data Sample { view: View<Tag>, cells: List<Cell>, glyphs: List<Glyph>, picks: List<Pick> }

// The glyphs from `first` up to `end`, and their range in the text.
pub data Pick { first: Int, end: Int, range: Range }

pub fn each_sample<E>(examine: fn(Sample) fails E) fails E { first_samples(3000, examine) }

pub fn first_samples<E>(count: Int, examine: fn(Sample) fails E) fails E {
  draw_samples(count, all_kinds, 3, examine)
}

// These are deeper, and most have blocks inside inline elements that are inside blocks.
pub fn each_nested_sample<E>(examine: fn(Sample) fails E) fails E {
  draw_samples(1000, nesting_kinds, 4, examine)
}

fn draw_samples<E>(count: Int, kinds: [Kind], depth: Int, examine: fn(Sample) fails E) fails E {
  for seed in 0..count {
    var rng = random.new(seed), next_id = 0, picks = List<Pick>()
    nodes = random_nodes(edit rng, edit next_id, kinds, depth)
    cells = cells_of(nodes)
    glyphs = glyphs_of(cells)
    for _ in 0..min(glyphs.size, 1 + rng.below(3)) {
      first = rng.below(glyphs.size)
      end = first + 1 + rng.below(min(glyphs.size - first, 8))
      range = Range { start: offset_of(glyphs, first), end: offset_of(glyphs, end) }
      picks.push(Pick { first, end, range })
    }

    examine(Sample { view: View<Tag>.new(nodes, display_of), cells, glyphs, picks })
  }
}

pub fn Sample.glyphs_in(self, pick: Pick) -> [Glyph] { @glyphs[pick.first..pick.end] }

// Neighbors are in one node just if they were before, and still have the same elements around them.
pub fn Sample.expect_only_needed_splits(self, changed: [Node<Tag>]) {
  after = cells_of(changed)
  for at in 1..@cells.size {
    was_one_node = @cells[at - 1].path == @cells[at].path
    is_one_node = after[at - 1].path == after[at].path
    expect is_one_node == (was_one_node and after[at - 1].enclosing == after[at].enclosing)
  }
}
