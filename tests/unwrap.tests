import plaintext { Node, Range, Refusal, View, Wrapping }
import ./helpers/markup { display_of, markup_of, parse, view_of }

fn off(tag: Str, start: Int, end: Int) -> Wrapping<Text> {
  Wrapping<Text> { range: Range { start, end }, tag }
}

fn unwrapped(markup: Str, requests: [Wrapping<Text>]) -> Text {
  markup_of(view_of(markup).unwrap(requests))
}

test "an element that's taken off leaves its children, and text nodes aren't joined" {
  view = view_of("<p>The <b>quick <mark>br</mark></b><mark>own</mark> fox</p>")
  bold = Node<Text>.element("b", [:text("quick "), :text("br")])
  expect view.unwrap([off("mark", 10, 15)])
    == [Node<Text>.element("p", [:text("The "), bold, :text("own"), :text(" fox")])]
}

test "only elements in the range that have the tag are taken off" {
  markup = "<mark>a</mark> <mark>b</mark>"
  expect unwrapped(markup, [off("mark", 0, 2)]) == "a <mark>b</mark>"
  expect view_of(markup).unwrap([off("i", 0, 3)]) == parse(markup)
  expect view_of(markup).unwrap([]) == parse(markup)
}

test "a range to unwrap may cross blocks, but not split a stand-in" {
  markup = "<p><mark>a</mark></p><p><mark>b<img></mark></p>"
  expect unwrapped(markup, [off("mark", 0, 8)]) == "<p>a</p><p>b<img></p>"
  expect unwrapped(markup, [off("mark", 0, 5)]) fails Refusal { reason: :splits_stand_in, .. }
}

test "a tag comes off at every level, however often it's listed" {
  markup = "<mark><b>a<mark>b</mark></b></mark>"
  mark = off("mark", 0, 2)
  expect unwrapped(markup, [mark]) == "<b>ab</b>"
  expect unwrapped(markup, [mark, mark]) == "<b>ab</b>"
  expect view_of(markup).unwrap([mark, off("b", 0, 2)]) == parse("a") + parse("b")
}

test "a wrapper may go inside an element with its own tag, and unwrapping takes off both" {
  link = Wrapping<Text> { range: Range { start: 0, end: 2 }, tag: "a" }
  wrapped = view_of("<p>x<a>yz</a></p>").wrap([link])
  expect markup_of(wrapped) == "<p><a>x</a><a><a>y</a>z</a></p>"
  expect markup_of(View<Text>.new(wrapped, display_of).unwrap([link])) == "<p>xy<a>z</a></p>"
}

test "an element with nothing visible stays, and so do the children that aren't looked at" {
  expect unwrapped("<mark>a<note><mark>x</mark></note>b</mark><mark></mark>c", [off("mark", 0, 3)])
    == "a<note><mark>x</mark></note>b<mark></mark>c"
  expect unwrapped("a <m> <note>n</note></m>b", [off("m", 0, 3)]) == "a <m> <note>n</note></m>b"

  nodes: List<Node<Text>> = [:element(each("img", "br"), parse("<m>x</m>"))]
  view = View<Text>.new(nodes, display_of)
  expect view.unwrap([off("m", 0, view.text().size)]) == nodes
}

test "unwrapping refuses a tag that isn't inline, and names the first bad item" {
  expect unwrapped("<p>ab</p>", [off("p", 0, 2)]) fails Refusal { reason: :wrapper_not_inline, .. }
  expect unwrapped("<p>ab</p>", [off("mark", 1, 3), off("mark", 0, 0)]) fails Refusal {
    range: Range { start: 1, end: 3 },
    reason: :out_of_bounds,
  }
}

test "the part of an element that's outside the range keeps its tag" {
  expect unwrapped("<m>aéc</m>", [off("m", 1, 3)]) == "<m>a</m>é<m>c</m>"
  expect unwrapped("<m>a<b>b</b><img><br>c</m>", [off("m", 7, 8)])
    == "<m>a<b>b</b><img></m><br><m>c</m>"
  expect unwrapped("<m><m>ab</m>c</m>", [off("m", 0, 1)]) == "a<m><m>b</m>c</m>"
}

test "ranges that touch or overlap act as one, and split no text between them" {
  expect view_of("<m>abcd</m>").unwrap([off("m", 2, 4), off("m", 0, 1), off("m", 1, 3)])
    == parse("abcd")
}

test "an inline element is split only if the tag around it comes off part of it" {
  expect unwrapped("<m>a<b>bc</b>d</m>", [off("m", 2, 4)]) == "<m>a<b>b</b></m><b>c</b>d"
  expect unwrapped("<m>a<b>bc</b>d</m>", [off("m", 1, 3)]) == "<m>a</m><b>bc</b><m>d</m>"
  expect unwrapped("<b><m>ab</m></b>", [off("m", 1, 2)]) == "<b><m>a</m>b</b>"
  expect unwrapped("<m><b>ab</b></m>", [off("m", 1, 2), off("b", 0, 1)]) == "<m>a</m><b>b</b>"
}

test "a block is never split, so the tag goes inside one that partly keeps it" {
  expect unwrapped("<m><p>abc</p></m>", [off("m", 1, 2)]) == "<p><m>a</m>b<m>c</m></p>"
  expect unwrapped("<a><b>x</b><p>yz</p></a>", [off("a", 3, 4)])
    == "<a><b>x</b></a><p><a>y</a>z</p>"
  expect unwrapped("<m><p>a</p><p>b</p></m>", [off("m", 2, 3)]) == "<m><p>a</p></m><p>b</p>"
  expect unwrapped("<m><ul><li>a</li><li>b</li></ul></m>", [off("m", 2, 3)])
    == "<ul><li><m>a</m></li><li>b</li></ul>"
  expect unwrapped("<x><y><pre>a b</pre></y></x>", [off("x", 2, 3), off("y", 2, 3)])
    == "<pre><x><y>a </y></x>b</pre>"
}

test "an element that has moved inside a block goes on down into the blocks there" {
  expect unwrapped("<a><table><tr><td>x</td><td>y</td></tr></table></a>", [off("a", 2, 3)])
    == "<table><tr><td><a>x</a></td><td>y</td></tr></table>"
  expect unwrapped("<a><ul> <li>x</li> <li>y</li> <li></li> </ul></a>", [off("a", 2, 3)])
    == "<ul> <li><a>x</a></li> <li>y</li> <li></li> </ul>"
}

test "an element that has moved doesn't even hold a block that can't be seen" {
  expect unwrapped("<a><div>w <hr> xy</div></a>", [off("a", 3, 4)])
    == "<div><a>w </a><hr><a> x</a>y</div>"
  expect unwrapped("<a><div>w<hr> <b><hr></b>xy</div></a>", [off("a", 3, 4)])
    == "<div><a>w</a><hr> <b><hr></b><a>x</a>y</div>"
  expect unwrapped("<a><div> <b> <hr>x<hr> </b> <p>y</p></div></a>", [off("a", 2, 3)])
    == "<div>  <hr><a><b>x</b></a><hr>  <p>y</p></div>"
  expect unwrapped("<a><div><b>x<hr>y<hr>z</b></div></a>", [off("a", 2, 3)])
    == "<div><a><b>x</b></a><b><hr>y<hr></b><a><b>z</b></a></div>"
}

test "where an element first stood, it still holds the blocks that wholly keep it" {
  expect unwrapped("<a><p>x</p><p>y</p></a>", [off("a", 2, 3)]) == "<a><p>x</p></a><p>y</p>"
  expect unwrapped("<a><ul><li>x</li></ul><hr><p>y</p></a>", [off("a", 2, 3)])
    == "<a><ul><li>x</li></ul><hr></a><p>y</p>"
}

test "the inline elements between a block and one that moves into it move too, in order" {
  colors = "<red><blue><p>xy</p></blue></red>"
  expect unwrapped(colors, [off("red", 1, 2)]) == "<p><red><blue>x</blue></red><blue>y</blue></p>"
  expect unwrapped("<a><div>w<b><p>x</p></b><p>y</p></div></a>", [off("a", 4, 5)])
    == "<div><a>w</a><p><a><b>x</b></a></p><p>y</p></div>"
  expect unwrapped("<red><blue><p>w</p><ul><li>x</li><li>y</li></ul></blue></red>", [
    off("red", 4, 5),
  ])
    == "<red><blue><p>w</p></blue></red><ul><li><red><blue>x</blue></red></li><li><blue>y</blue></li></ul>"
}

test "an element stays around a block unless one that's around it moves into that block" {
  expect unwrapped("<red><blue><p>xy</p></blue></red>", [off("blue", 1, 2)])
    == "<red><p><blue>x</blue>y</p></red>"
  expect unwrapped("<a><div><b><p>x</p><p>y</p></b></div></a>", [off("a", 2, 3)])
    == "<div><p><a><b>x</b></a></p><b><p>y</p></b></div>"
  expect unwrapped("<a><b><p>xy</p></b></a>", [off("a", 0, 2)]) == "<b><p>xy</p></b>"
}

test "unwrapping just the newline between two blocks changes nothing" {
  markup = "<m><p>a</p> <p>b</p></m>"
  expect view_of(markup).unwrap([off("m", 1, 2)]) == parse(markup)
}

test "what can't be seen is never all that's left of an element" {
  expect unwrapped("<m> a <note>n</note></m>", [off("m", 0, 1)]) == " a <note>n</note>"
  expect unwrapped("<m>a <b> c</b></m>", [off("m", 2, 3)]) == "<m>a </m><b> c</b>"
  expect unwrapped("<m> <b> <p>ab</p> </b></m>", [off("m", 1, 2)])
    == "  <p><m><b>a</b></m><b>b</b></p> "
}

test "what can't be seen stays in the element beside a sibling that does" {
  expect unwrapped("<m>a<i></i>b<note>n</note>c<note>o</note>d</m>", [off("m", 1, 3)])
    == "<m>a<i></i></m>b<note>n</note>c<m><note>o</note>d</m>"
  expect unwrapped("<m>a   b</m>", [off("m", 1, 2)]) == "<m>a</m> <m>  b</m>"
}

test "what can't be seen goes to the side that keeps the innermost element that changes" {
  inner_on_right = [off("b", 0, 1), off("m", 1, 2)]
  inner_on_left = [off("m", 0, 1), off("b", 1, 2)]
  markup = "<m><b>x<note>n</note>y</b></m>"
  expect unwrapped(markup, inner_on_right) == "<m>x</m><b><note>n</note>y</b>"
  expect unwrapped(markup, inner_on_left) == "<b>x<note>n</note></b><m>y</m>"
  expect unwrapped("<m><b>x   y</b></m>", [off("b", 0, 2), off("m", 2, 3)]) == "<m>x </m><b>  y</b>"
  expect unwrapped("<m><b>x   y</b></m>", [off("m", 0, 2), off("b", 2, 3)]) == "<b>x   </b><m>y</m>"
}

// Unwrapping takes a shortcut through the outermost 100 blocks.
test "the answer is the same on both sides of the depth where the shortcut stops" {
  depth = each(99, 100, 101)
  starts = "<div>".repeat(depth)
  ends = "</div>".repeat(depth)
  expect unwrapped("{starts}<a>w<p>xy</p></a> <b></b><hr>{ends}", [off("a", 3, 4)])
    == "{starts}<a>w</a><p><a>x</a>y</p> <b></b><hr>{ends}"
}
