import plaintext { Node, Range, Refusal, Replacement, View }
import ./helpers/markup { display_of, markup_of, parse, range_of, view_of }

fn replaced(markup: Str, phrase: Str, text: Str) -> Text {
  view = view_of(markup)
  markup_of(view.replace([Replacement { range: range_of(view, phrase), text }]))
}

test "a replacement takes the formatting at its first character" {
  expect replaced("The <b>quick br</b>own fox", "brown", "red") == "The <b>quick red</b> fox"
  expect replaced("The br<b>own fox</b>", "brown", "red") == "The red<b> fox</b>"
  expect replaced("<i>a</i><a><b>é</b></a>cd", "éc", "ü") == "<i>a</i><a><b>ü</b></a>d"
}

test "a collapsed space has the formatting of its first whitespace character" {
  expect replaced("a<b> </b><i> c</i>", " ", "-") == "a<b>-</b><i>c</i>"
}

test "only the inline elements that a replacement empties are removed" {
  expect replaced("a<a><b>b</b></a><i></i>cd", "abc", "x") == "x<i></i>d"
  expect replaced("<p><b>a</b></p>", "a", "") == "<p></p>"
}

test "an empty text node stays, and so does the element that holds it" {
  empty = Node<Text>.text("")
  view =
    View<Text>.new([:text("a"), empty, :element("b", [:text("b"), empty]), :text("c")], display_of)
  expect view.replace([replacement(0, 3, "")]) == [empty, :element("b", [empty])]
}

test "whitespace outside the range stays as it was written" {
  expect replaced("<p>\n a \t b\n\n c </p>", "b", "x") == "<p>\n a \t x\n\n c </p>"
  expect replaced("<p>\n a \t b </p>", "a b", "x") == "<p>\n x </p>"
  expect replaced("a <br> b <br> c", "b", "x") == "a <br> x <br> c"
  expect replaced("a b c", "b", "") == "a  c"
}

test "the whitespace that collapsed into a space or a line break goes with it" {
  expect replaced("a \n <b> b</b>", " ", "-") == "a-<b>b</b>"
  expect replaced("a <b><br></b>\n b", "\n", "-") == "a<b>-</b>b"
}

test "a carriage return and a newline collapse together, unless they're preformatted" {
  bold = Node<Text>.element("b", [:text("\r\nb")])
  view = View<Text>.new([:element("p", [:text("a\r\n"), bold])], display_of)
  expect view.text() == "a b"
  expect view.replace([replacement(1, 2, "-")]) == parse("<p>a-<b>b</b></p>")
  expect View<Text>.new([:element("pre", [:text("a\r\nb")])], display_of).text() == "a\r\nb"
}

test "a combining accent is a character of its own" {
  view = view_of("<p>cafe\u{301}</p>")
  expect view.replace([replacement(0, 4, "bar")]) == parse("<p>bar\u{301}</p>")
  expect view.replace([replacement(0, 5, "bar")]) fails Refusal { reason: :splits_character, .. }
}

test "deleting a link's text leaves the link around whitespace that can't be seen" {
  nodes = view_of("<p><a> y </a></p>").replace([replacement(0, 1, "")])
  expect nodes == parse("<p><a>  </a></p>")
  expect View<Text>.new(nodes, display_of).text() == ""
}

test "preformatted whitespace is replaced a character at a time" {
  expect replaced("<pre>a \n  b</pre>", "\n ", "-") == "<pre>a - b</pre>"
}

test "an image is replaced whole or not at all" {
  expect replaced("a <a><img></a> b", "[img]", "photo") == "a <a>photo</a> b"
  expect replaced("a<img>b", "a[img]b", "x") == "x"
  expect replaced("a<img>b", each("a[", "img", "]b"), "x") fails Refusal {
    reason: :splits_stand_in,
    ..,
  }
}

test "a hidden element inside the range is kept" {
  expect replaced("a<note>n</note>b<spacer></spacer>c", "abc", "x")
    == "x<note>n</note><spacer></spacer>"
}

test "a stand-in's children go with it, even blocks and hidden elements" {
  image = Node<Text>.element("img", parse("<p>caption</p><note>n</note>"))
  view = View<Text>.new([:text("a"), image], display_of)
  expect view.replace([replacement(0, view.text().size, "x")]) == [Node<Text>.text("x")]
}

test "a replacement that crosses a block boundary is refused" {
  view = view_of(each("<p>a</p><p>b</p>", "a<p>b</p>", "<pre>a</pre>b", "<b>a<hr>b</b>"))
  range = range_of(view, each("a\nb", "a\n", "\n", "\nb"))
  expect view.replace([Replacement { range, text: "x" }]) fails Refusal {
    reason: :crosses_block,
    ..,
  }

  expect view.refusal_to_replace(range) == :crosses_block
  expect view.refusal_to_replace(range_of(view, each("a", "b"))) is none
}

fn replacement(start: Int, end: Int, text: Str) -> Replacement {
  Replacement { range: Range { start, end }, text }
}

test "ranges may touch and come in any order, and a text node stays one node" {
  nodes = view_of("abcde")
    .replace([replacement(4, 5, "E"), replacement(0, 1, "AA"), replacement(1, 3, "")])
  expect nodes == [Node<Text>.text("AAdE")]
}

test "ranges that overlap are refused" {
  expect view_of("abc")
    .replace([replacement(each(0, 1), 2, "x"), replacement(0, each(2, 3), "y")]) fails Refusal {
      reason: :overlaps,
      ..,
    }
}

test "with no replacements, the document comes back as it was" {
  view = view_of(each("", " <p> a <b></b><img> </p><note>n</note>"))
  expect view.replace([]) == view.nodes
}
