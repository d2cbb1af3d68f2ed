import plaintext { Origin, Range, Refusal }
import ./helpers/markup { range_of, view_of }

fn origin(start: Int, end: Int, path: [Int], offset: Int?) -> Origin {
  Origin { range: Range { start, end }, path, offset }
}

fn origins_of(markup: Str, phrase: Str) -> List<Origin> {
  view = view_of(markup)
  view.origins(range_of(view, phrase))
}

test "a phrase leads back to each node that it's scattered over" {
  expect origins_of("<p>The <b>qui</b><i></i>ck fox</p>", "e quick")
    == [origin(2, 4, [0, 0], 2), origin(4, 7, [0, 1, 0], 0), origin(7, 9, [0, 3], 0)]
}

test "offsets in a node count the whitespace that was collapsed" {
  expect origins_of("  a \n b", "a b") == [origin(0, 2, [0], 2), origin(2, 3, [0], 6)]
}

test "a stand-in or a line break leads to its element" {
  expect origins_of("<a><img></a> <br>", "g]\n")
    == [origin(3, 5, [0, 0], none), origin(5, 6, [2], none)]
}

test "the newline between blocks comes from no node" {
  expect origins_of("<p>a</p> <p>b</p>", "a\nb")
    == [origin(0, 1, [0, 0], 0), origin(2, 3, [2, 0], 0)]
}

test "a path gives the elements that enclose a node" {
  view = view_of("x<p><a>y<img></a></p>")
  expect view.tags_along([]) == []
  expect view.tags_along([0]) == []
  expect view.tags_along([1, 0, 0]) == ["p", "a"]
  expect view.tags_along([1, 0, 1]) == ["p", "a", "img"]
  expect view.tags_along([0, 0]) is none and view.tags_along([each(-1, 2)]) is none
}

test "a range has to be whole characters of the text" {
  view = view_of("aé")
  expect view.origins(Range { start: each(-1, Int.min_value()), end: 1 }) fails Refusal {
    reason: :out_of_bounds,
    ..,
  }

  expect view.origins(Range { start: 0, end: each(4, Int.max_value()) }) fails Refusal {
    reason: :out_of_bounds,
    ..,
  }

  expect view.origins(Range { start: 1, end: each(0, 1) }) fails Refusal { reason: :empty, .. }
  expect view.origins(Range { start: 0, end: 2 }) fails Refusal { reason: :splits_character, .. }
  expect view.origins(Range { start: 2, end: 3 }) fails Refusal { reason: :splits_character, .. }
}

test "a refusal explains itself" {
  refusal = Refusal { range: Range { start: 3, end: 9 }, reason: :out_of_bounds }
  expect "{refusal}" == "the range 3..9 isn't inside the text"
}
