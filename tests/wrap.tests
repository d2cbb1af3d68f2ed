import plaintext { Node, Range, Refusal, View, Wrapping }
import ./helpers/markup { display_of, markup_of, range_of, view_of }

// Wraps each phrase in the tag that's paired with it.
fn wrapped_in(markup: Str, phrases: [(Str, Str)]) -> Text {
  view = view_of(markup)
  markup_of(view.wrap(phrases.map(((phrase, tag)) => Wrapping<Text> {
    range: range_of(view, phrase),
    tag,
  })))
}

fn wrapped(markup: Str, phrase: Str) -> Text { wrapped_in(markup, [(phrase, "m")]) }

test "a text node is split around the range" {
  expect wrapped("<p>un café noir</p>", "café") == "<p>un <m>café</m> noir</p>"
}

test "whole elements inside the range share one wrapper" {
  expect wrapped("ab<b>c<i>d</i></b><img><br>ef", "bcd[img]\ne")
    == "a<m>b<b>c<i>d</i></b><img><br>e</m>f"
}

test "an element that's partly in the range isn't split" {
  expect wrapped("ab<a>c<b>de</b></a>", "bcd") == "a<m>b</m><a><m>c</m><b><m>d</m>e</b></a>"
}

test "a range that's just an element's text is wrapped inside it" {
  expect wrapped("a<a><b>b</b></a>c", "b") == "a<a><b><m>b</m></b></a>c"
}

test "a range that crosses blocks is wrapped inside each, and not between them" {
  expect wrapped("<ul> <li>ab</li> <li>c</li> <li>de</li> </ul>", "b\nc\nd")
    == "<ul> <li>a<m>b</m></li> <li><m>c</m></li> <li><m>d</m>e</li> </ul>"
  expect wrapped("a<a><p>b</p></a>c", "a\nb\nc") == "<m>a</m><a><p><m>b</m></p></a><m>c</m>"
}

test "a boundary at either end of a range takes in nothing beyond it" {
  expect wrapped("<p>a </p><p>b</p>", "a\n") == "<p><m>a</m> </p><p>b</p>"
  expect wrapped("<p>a</p><p> b</p>", "\nb") == "<p>a</p><p> <m>b</m></p>"
  expect wrapped("<p>a</p><p>b</p>", "\n") == "<p>a</p><p>b</p>"
}

test "wrapping just the newline between two blocks splits no text" {
  view = view_of("<p>a</p><p> b</p>")
  expect view.wrap([Wrapping<Text> { range: range_of(view, "\n"), tag: "m" }]) == view.nodes
}

test "what can't be seen doesn't cut a wrapper in two" {
  expect wrapped("a <b> </b><note>n</note><i></i> c", "a c")
    == "<m>a <b> </b><note>n</note><i></i> c</m>"
}

test "what can't be seen gets no wrapper of its own" {
  expect wrapped("<b>ab </b> <note>n</note><i>cd</i>", "b c")
    == "<b>a<m>b </m></b> <note>n</note><i><m>c</m>d</i>"
  expect wrapped("a<i></i>b<i></i>c", "b") == "a<i></i><m>b</m><i></i>c"
  expect wrapped("a   b", " ") == "a<m> </m>  b"
  expect wrapped("a <br> b", "\n") == "a <m><br></m> b"
}

test "whitespace that collapsed into a space before the range stays outside the wrapper" {
  view = view_of("<p>The <b> quick</b> fox</p>")
  expect markup_of(view.wrap([Wrapping<Text> { range: Range { start: 4, end: 13 }, tag: "a" }]))
    == "<p>The <b> <a>quick</a></b><a> fox</a></p>"
}

test "ranges may nest, overlap and touch" {
  expect wrapped_in("abcd", [("b", "y"), ("bc", "x")]) == "a<x><y>b</y>c</x>d"
  expect wrapped_in("abcd", [("bcd", "y"), ("abc", "x")]) == "<x>a<y>bc</y></x><y>d</y>"
  expect wrapped_in("ab", [("ab", "x"), ("ab", "y")]) == "<x><y>ab</y></x>"
  expect wrapped_in("ab", [("a", "m"), ("b", "m")]) == "<m>a</m><m>b</m>"
}

test "the range that starts first is outermost, even inside an element that a later one covers" {
  expect wrapped_in("a<b>bc</b>d", [("ab", "x"), ("bcd", "y")])
    == "<x>a</x><b><x><y>b</y></x><y>c</y></b><y>d</y>"
  expect wrapped_in("a<b>bc</b>d", [("cd", "y"), ("abc", "x")])
    == "<x>a<b>b<y>c</y></b></x><y>d</y>"
}

test "a boundary counts toward where a range starts, and how long it is" {
  expect wrapped_in("<p>a</p><p>bc</p>", [("bc", "y"), ("\nb", "x")])
    == "<p>a</p><p><x><y>b</y></x><y>c</y></p>"
  expect wrapped_in("<p>a</p><p>b</p>", [("a", "y"), ("a\n", "x")])
    == "<p><x><y>a</y></x></p><p>b</p>"
}

test "a wrapper that would change the text is refused" {
  expect wrapped_in("abc", [("b", each("p", "pre", "br", "img", "spacer", "note"))]) fails Refusal {
    reason: :wrapper_not_inline,
    ..,
  }
}

test "part of an image can't be wrapped, and nor can a range outside the text" {
  expect wrapped("<img>", "img") fails Refusal { reason: :splits_stand_in, .. }
  expect view_of("a")
    .wrap([Wrapping<Text> { range: Range { start: 0, end: 2 }, tag: "m" }]) fails Refusal {
      reason: :out_of_bounds,
      ..,
    }
}

test "with nothing to wrap, the document comes back as it was" {
  nodes: List<Node<Text>> = [:text(""), :text("a"), :text(" "), :element("b", [:text("")])]
  expect View<Text>.new(nodes, display_of).wrap([]) == nodes
}
