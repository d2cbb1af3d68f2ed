// Compares what each call refuses with the model, on random documents.

import plaintext { Edit, Node, Range, Reason, Refusal, Side, Target, Wrapping }
import random
import ./helpers/model { Glyph, Tag, offset_of, text_of }
import ./helpers/refusing { range, refusal_of, replacements }
import ./helpers/samples { each_sample, first_samples }

// The offsets at which the model's characters and glyphs meet, and those of its boundaries.
data Offsets { size: Int, characters: List<Int>, glyphs: List<Int>, boundaries: List<Int> }

fn offsets_of(glyphs: [Glyph]) -> Offsets {
  var characters: List<Int> = [0], size = 0
  for letter in text_of(glyphs).chars {
    size += letter.utf8_size()
    characters.push(size)
  }

  edges = List.filled_by(glyphs.size + 1, index => offset_of(glyphs, index))
  var boundaries = List<Int>()
  for index, glyph in glyphs {
    if glyph.cell is none { boundaries.push(edges[index]) }
  }

  Offsets { size, characters, glyphs: edges, boundaries }
}

type Call = origins | wrap | replace

fn Offsets.reason(self, call: Call, asked: Range) -> Reason? {
  ends = [asked.start, asked.end]
  if ends.any(end => end < 0 or end > @size) { return :out_of_bounds }
  if asked.end <= asked.start { return :empty }
  if not ends.all(end => @characters.has(end)) { return :splits_character }
  if call is :origins { return none }
  if not ends.all(end => @glyphs.has(end)) { return :splits_stand_in }
  if call is :wrap { return none }
  if @boundaries.any(at => asked.start <= at < asked.end) { :crosses_block } else { none }
}

fn Offsets.refusal(self, call: Call, asked: Range) -> Refusal? {
  Refusal { range: asked, reason: try @reason(call, asked) }
}

const bold = Tag { kind: :bold, id: -1 }

test "every range in or near a text is accepted or refused as the model says" {
  first_samples(200, sample => {
    view = sample.view
    offsets = offsets_of(sample.glyphs)
    for start in -1..=offsets.size + 1 {
      for end in -1..=offsets.size + 1 {
        asked = range(start, end)
        request = Wrapping { range: asked, tag: bold }
        expect refusal_of(() => view.origins(asked)) == offsets.refusal(:origins, asked)
        expect refusal_of(() => view.replace(replacements([asked])))
          == offsets.refusal(:replace, asked)
        expect refusal_of(() => view.wrap([request])) == offsets.refusal(:wrap, asked)
        expect refusal_of(() => view.unwrap([request])) == offsets.refusal(:wrap, asked)
        expect view.refusal_to_replace(asked) == offsets.reason(:replace, asked)
        expect view.refusal_to_wrap(request) == offsets.reason(:wrap, asked)
      }
    }
  })
}

// Some good ranges, shuffled with up to two that are probably bad.
fn with_strays(take ranges: List<Range>, text_size: Int, edit rng: random.Rng) -> List<Range> {
  for _ in 0..rng.below(3) {
    start = rng.below(text_size + 2) - 1
    ranges.push(range(start, start + rng.below(5) - 1))
  }

  rng.shuffle(edit ranges)
  ranges
}

test "replace names the range of a random batch that the model does" {
  var rng = random.new(1)
  each_sample(sample => {
    offsets = offsets_of(sample.glyphs)
    ranges = with_strays(sample.picks.map(pick => pick.range), offsets.size, edit rng)
    var faults = List<Refusal>()
    for index, asked in ranges {
      overlaps = ranges.any(other => other.start < asked.start < other.end)
        or ranges[..index].any(other => other.start == asked.start)
      if offsets.refusal(:replace, asked) is some(refusal) {
        faults.push(refusal)
      } else if overlaps {
        faults.push(Refusal { range: asked, reason: :overlaps })
      }
    }

    expect refusal_of(() => sample.view.replace(replacements(ranges)))
      == faults.min_by(fault => fault.range.start)
  })
}

test "wrap and unwrap name the range of a random batch that the model does" {
  var rng = random.new(2)
  each_sample(sample => {
    offsets = offsets_of(sample.glyphs)
    var requests = List<Wrapping<Tag>>(), faults = List<Refusal>()
    for asked in with_strays(sample.picks.map(pick => pick.range), offsets.size, edit rng) {
      tag = if rng.below(8) == 0 { Tag { kind: :paragraph, id: -1 } } else { bold }
      requests.push(Wrapping { range: asked, tag })
      if tag != bold {
        faults.push(Refusal { range: asked, reason: :wrapper_not_inline })
      } else if offsets.refusal(:wrap, asked) is some(refusal) {
        faults.push(refusal)
      }
    }

    expect refusal_of(() => sample.view.unwrap(requests)) == faults.first()
    expect refusal_of(() => sample.view.wrap(requests)) == faults.first()
  })
}

fn Offsets.target_reason(self, target: Target) -> Reason? {
  match target {
    :range(asked) => @reason(:replace, asked)
    :point(offset, _) if offset < 0 or offset > @size => :out_of_bounds
    :point(_, _) if @size == 0 => :empty
    :point(offset, _) if not @characters.has(offset) => :splits_character
    :point(offset, _) if not @glyphs.has(offset) => :splits_stand_in
    :point(_, _) => none
  }
}

test "every edit in or near a text is accepted or refused as the model says" {
  first_samples(200, sample => {
    offsets = offsets_of(sample.glyphs)
    for start in -1..=offsets.size + 1 {
      ranges = List.filled_by(offsets.size + 3, end => Target.range(range(start, end - 1)))
      for target in ranges + Side.all.map(side => Target.point(start, side)) {
        request = Edit<Tag> { target, content: [:text("x")] }
        expect sample.view.refusal_to_apply(request) == offsets.target_reason(target)
        expect refusal_of(() => sample.view.apply([request]))?.reason
          == offsets.target_reason(target)
      }
    }
  })
}

test "apply names the edit of a random batch that the model does" {
  var rng = random.new(3)
  block = Node<Tag>.element(bold, [:element(Tag { kind: :paragraph, id: -2 }, [])])
  each_sample(sample => {
    offsets = offsets_of(sample.glyphs)
    ranges = with_strays(sample.picks.map(pick => pick.range), offsets.size, edit rng)
    var targets = ranges.map(asked => Target.range(asked))
    for asked in ranges {
      targets.push(:point(asked.start + rng.below(3), Side.all[rng.below(2)]))
    }

    rng.shuffle(edit targets)

    var edits = List<Edit<Tag>>(), faults = List<Refusal>()
    for index, target in targets {
      has_block = rng.below(8) == 0
      edits.push(Edit { target, content: if has_block { [block] } else { [] } })
      asked = match target {
        :range(replaced) => replaced
        :point(offset, _) => range(offset, offset)
      }

      shares_start =
        targets[..index].any(each => each is :range(other) and other.start == asked.start)
      overlaps = ranges.any(other => other.start < asked.start < other.end)
        or (target is :range(_) and shares_start)
      if offsets.target_reason(target) is some(reason) {
        faults.push(Refusal { range: asked, reason })
      } else if has_block {
        faults.push(Refusal { range: asked, reason: :block_in_content })
      } else if overlaps {
        faults.push(Refusal { range: asked, reason: :overlaps })
      }
    }

    expect refusal_of(() => sample.view.apply(edits)) == faults.min_by(fault => fault.range.start)
  })
}
