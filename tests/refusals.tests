// Which ranges each call refuses, why, and which range of a batch it names.

import plaintext { Range, Refusal, Wrapping }
import ./helpers/markup { view_of }
import ./helpers/refusing { range, refusal_of, replacements }

fn wrappings(ranges: [Range]) -> List<Wrapping<Text>> {
  ranges.map(each => Wrapping<Text> { range: each, tag: "m" })
}

test "no call takes a range that splits a character" {
  view = view_of(each("a😀b", "a<b>😀</b>b", "<pre>a😀b</pre>"))
  inside = each(2, 3, 4)
  bad = each(range(0, inside), range(1, inside), range(inside, 5), range(inside, 6), range(2, 4))
  refusal = Refusal { range: bad, reason: :splits_character }
  expect refusal_of(() => view.origins(bad)) == refusal
  expect refusal_of(() => view.replace(replacements([bad]))) == refusal
  expect refusal_of(() => view.wrap(wrappings([bad]))) == refusal
  expect refusal_of(() => view.unwrap(wrappings([bad]))) == refusal
}

test "the largest and smallest offsets are refused without a panic" {
  view = view_of("abc")
  extreme = each(Int.min_value(), Int.max_value())
  bad = each(range(extreme, 2), range(0, extreme), range(extreme, extreme))
  refusal = Refusal { range: bad, reason: :out_of_bounds }
  expect refusal_of(() => view.replace(replacements([range(0, 1), bad]))) == refusal
  expect refusal_of(() => view.wrap(wrappings([range(0, 1), bad]))) == refusal
  expect refusal_of(() => view.unwrap(wrappings([bad]))) == refusal
}

test "replace names the bad range that starts first, and wrap the one that's listed first" {
  view = view_of("abécd")
  ranges = [range(0, 1), range(5, 9), range(3, 4), range(4, 4)]
  expect refusal_of(() => view.replace(replacements(ranges)))
    == Refusal { range: range(3, 4), reason: :splits_character }
  expect refusal_of(() => view.wrap(wrappings(ranges)))
    == Refusal { range: range(5, 9), reason: :out_of_bounds }
}

test "of two ranges that overlap, replace names the one that starts later, or is listed later" {
  view = view_of("abcdef")
  expect refusal_of(() => view.replace(replacements([range(0, 1), range(3, 5), range(2, 4)])))
    == Refusal { range: range(3, 5), reason: :overlaps }
  expect refusal_of(() => view.replace(replacements([range(2, 5), range(2, 3), range(0, 1)])))
    == Refusal { range: range(2, 3), reason: :overlaps }
}
