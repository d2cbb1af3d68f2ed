// Turns replacements, which refer to the text, into splices, which refer to the tree.

import ./layout { Layout }
import ./refusals { Refusal }
import ./runs { Range }
import ./siblings { Filling }
import ./splicing { Splice }

// Asks for a range to be replaced with a text. An empty text deletes it.
pub data Replacement { range: Range, text: Text }

// Each range can be replaced, and no two share a byte.
pub spec fn is_good_batch(layout: Layout, replacements: [Replacement]) -> Bool {
  every each in replacements {
    refusals.is_replaceable(layout, each.range) and not starts_in_another(each.range, replacements)
  }
}

// A range of the batch has its first byte in another one too.
pub spec fn starts_in_another(range: Range, replacements: [Replacement]) -> Bool {
  replacements.count(each => each.range.start <= range.start < each.range.end) > 1
}

// The refusal names a range of the batch that's at fault.
pub spec fn is_fair(refusal: Refusal, layout: Layout, replacements: [Replacement]) -> Bool {
  replacements.any(each => each.range == refusal.range)
    and if refusal.reason is :overlaps {
      starts_in_another(refusal.range, replacements)
    } else {
      not refusals.is_replaceable(layout, refusal.range)
    }
}

pub fn splices_for<Tag: Owned>(layout: Layout, replacements: [Replacement]) -> List<Splice<Tag>>
    fails Refusal {
  claim if succeeds { carry_out(result, in_order(replacements), layout) }
  claim if succeeds {
    every each in replacements { refusals.to_replace(layout, each.range) is none }
  }

  claim succeeds == is_good_batch(layout, replacements)
  claim if fails refusal { is_fair(refusal, layout, replacements) }

  var splices = List<Splice<Tag>>(), previous_end = 0
  ordered = in_order(replacements)
  for done, replacement in ordered {
    invariant carry_out(splices, ordered[..done], layout)
    invariant previous_end == if done == 0 { 0 } else { ordered[done - 1].range.end }
    invariant every each in ordered[..done] {
      refusals.is_replaceable(layout, each.range) and each.range.end <= previous_end
    }

    invariant every offset: Int {
      ordered[..done].count(each => each.range.start <= offset < each.range.end)
        <= if offset < previous_end { 1 } else { 0 }
    }

    range = replacement.range
    if refusals.to_replace(layout, range) is some(reason) { fail Refusal { range, reason } }
    prove if range.start < previous_end { starts_in_another(range, ordered) }
    if range.start < previous_end { fail Refusal { range, reason: :overlaps } }
    previous_end = range.end
    splices.push(splice_over<Tag>(layout, range, :text(replacement.text)))
  }

  splices
}

// The splice that removes a range, and puts a filling where its first character stood.
pub fn splice_over<Tag: Owned>(
  layout: Layout,
  range: Range,
  take filling: Filling<Tag>,
) -> Splice<Tag> {
  proved require refusals.is_replaceable(layout, range)

  at = layout.runs.span_of(range).start
  Splice { span: layout.runs.extent_of(range), at, placement: :instead, filling }
}

fn in_order(replacements: [Replacement]) -> List<Replacement> {
  claim is_permutation(result, replacements)
  claim every at in 1..result.size { result[at - 1].range.start <= result[at].range.start }

  replacements.sorted_by(replacement => replacement.range.start)
}

// Each splice puts its replacement's text at the range's first character, and removes the visible
// characters that are in the range and no others.
spec fn carry_out<Tag: Owned>(
  splices: [Splice<Tag>],
  replacements: [Replacement],
  layout: Layout,
) -> Bool {
  splices.size == replacements.size
    and every index, splice in splices { carries_out(splice, replacements[index], layout) }
}

spec fn carries_out<Tag: Owned>(
  splice: Splice<Tag>,
  replacement: Replacement,
  layout: Layout,
) -> Bool {
  splice.filling is :text(text)
    and text == replacement.text
    and is_over(splice, replacement.range, layout)
}

pub spec fn is_over<Tag: Owned>(splice: Splice<Tag>, range: Range, layout: Layout) -> Bool {
  layout.runs.is_in_one_block(range)
    and splice.placement is :instead
    and splice.at == layout.runs.sources[range.start].position
    and every offset, source in layout.runs.sources {
      source.kind is :boundary
        or (splice.span.start <= source.position < splice.span.end)
          == (range.start <= offset < range.end)
    }
}
