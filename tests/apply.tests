import plaintext { Edit, Node, Range, Reason, Refusal, Side, View }
import ./helpers/markup { display_of, markup_of, parse, view_of }
import ./helpers/refusing { refusal_of }

fn over(start: Int, end: Int, content: Str) -> Edit<Text> {
  Edit { target: :range(Range { start, end }), content: parse(content) }
}

fn point(offset: Int, side: Side, content: Str) -> Edit<Text> {
  Edit { target: :point(offset, side), content: parse(content) }
}

// The result as markup, with a | between text nodes that are side by side.
fn applied(markup: Str, edits: [Edit<Text>]) -> Text {
  markup_of(with_seams(view_of(markup).apply(edits)))
}

fn with_seams(nodes: [Node<Text>]) -> List<Node<Text>> {
  List.filled_by(nodes.size, at => match nodes[at] {
    :text(text) if at > 0 and nodes[at - 1] is :text(_) => Node<Text>.text("|{text}")
    :text(text) => Node<Text>.text(text)
    :element(name, children) => Node<Text>.element(name, with_seams(children))
  })
}

fn refused(start: Int, end: Int, reason: Reason) -> Refusal {
  Refusal { range: Range { start, end }, reason }
}

test "a range's content goes where its first character stood, in the same elements" {
  expect applied(`<p>To <b>{{add</b>ress}}.</p>`, [over(3, 14, "1 Elm St<br><a>map</a>")])
    == "<p>To <b>1 Elm St<br><a>map</a></b>.</p>"
  expect applied("a <b><br></b> c", [over(1, 2, "<img>")]) == "a<b><img></b>c"
}

test "a text node is split only where content goes in, with no empty halves" {
  expect applied("<p>a :) b</p>", [over(2, 4, "<img>")]) == "<p>a <img> b</p>"
  expect applied("<p>a :) b</p>", [over(2, 4, "X")]) == "<p>a |X| b</p>"
  expect applied("<p>a :) b</p>", [over(2, 4, "")]) == "<p>a  b</p>"
  expect view_of("ab").apply([over(1, 2, "<br>"), over(0, 1, "<img>")]) == parse("<img><br>")
}

test "content arrives as it's given, even its empty nodes" {
  content: List<Node<Text>> = [:text(""), :element("i", []), :text("x"), :text("y"), :text("")]
  given = content[..each(1, 2, 5)]
  expect view_of("<b>a</b>").apply([Edit { ..over(0, 1, ""), content: given }])
    == [Node<Text>.element("b", given)]
}

test "content with a block is refused, at any depth" {
  request = over(0, 1, each("<b><p>x</p></b>", "<hr>", "x<b>y</b><i><b><pre></pre></b></i>"))
  expect refusal_of(() => applied("<p>ab</p>", [request])) == refused(0, 1, :block_in_content)
  expect view_of("<p>ab</p>").refusal_to_apply(request) == :block_in_content
  expect "{refused(0, 1, :block_in_content)}"
    == "the range 0..1 can't take content that has a block"
}

test "content may have a block among children that aren't looked at" {
  holder = Node<Text>.element(each("note", "img", "spacer", "br"), parse("<p>x</p>"))
  expect view_of("a").apply([Edit { ..over(0, 1, ""), content: [holder] }]) == [holder]
}

test "within one edit, a bad range comes first, then bad content, then an overlap" {
  first = over(0, 2, "x")
  expect refusal_of(() => applied("ab<p>c</p>", [first, over(1, 4, "<hr>")]))
    == refused(1, 4, :crosses_block)
  expect refusal_of(() => applied("ab<p>c</p>", [first, over(1, 1, "<hr>")]))
    == refused(1, 1, :empty)
  expect refusal_of(() => applied("ab<p>c</p>", [first, over(1, 2, "<hr>")]))
    == refused(1, 2, :block_in_content)
  expect refusal_of(() => applied("ab<p>c</p>", [over(1, 2, "y"), first]))
    == refused(1, 2, :overlaps)
}

test "with no edits, the document comes back as it was" {
  view = view_of(each("", " <p> a <b></b><img> </p><note>n</note>"))
  expect view.apply([]) == view.nodes
}

test "a point's side picks its elements, and points that tie go as listed" {
  edits = [point(1, :right, "1"), point(1, :left, "2"), point(1, :right, "3"), point(1, :left, "4")]
  expect applied("<b>a</b><i>b</i>", edits) == "<b>a|2|4</b><i>1|3|b</i>"
}

test "at an end of the text or of a block, the other side is used" {
  expect applied("<p><b>a</b> </p><p> <i>b</i></p>", [point(1, :right, "X"), point(2, :left, "Y")])
    == "<p><b>a|X</b> </p><p> <i>Y|b</i></p>"
  edits = [point(1, :right, "3"), point(1, :left, "4"), point(0, :right, "1"), point(0, :left, "2")]
  expect applied(" <b>a</b> ", edits) == " <b>1|2|a|3|4</b> "
}

test "an insertion removes the whitespace that collapsed into its neighbor, on its side" {
  expect applied("a <b> c</b>", [point(2, :left, "X")]) == "a |X<b>c</b>"
  expect applied("a <br> b", [point(1, :right, "X")]) == "a|X<br> b"
  expect applied("a <br> b", [point(2, :left, "X")]) == "a <br>X|b"
  expect applied("a <b> </b><note></note><i></i> c", [point(2, :left, "X"), point(2, :left, "Y")])
    == "a |X|Y<note></note><i></i>c"
}

test "an insertion removes no other whitespace" {
  expect applied("a <b> c</b>", [point(2, :right, "X")]) == "a <b> |X|c</b>"
  expect applied("a <br> b", [point(1, :left, "X")]) == "a|X| <br> b"
  expect applied("<br> <br>", [point(1, :right, "X")]) == "<br> |X<br>"
  expect applied("<p> <br> </p>", [point(0, :right, "X"), point(1, :left, "Y")])
    == "<p> |X<br>Y| </p>"
  expect applied("<pre>a  b</pre>", [point(2, :left, "X")]) == "<pre>a |X| b</pre>"
}

test "a word reads the same on either side of a point" {
  nodes = view_of("a <b> c</b>").apply([point(2, each(Side.all), "X")])
  expect View<Text>.new(nodes, display_of).text() == "a Xc"
}

test "a point with no content changes nothing, but can still be refused" {
  view = view_of("ab  c <br> d")
  expect view.apply([point(each(0..=6), each(Side.all), "")]) == view.nodes
  expect refusal_of(() => applied("ab", [point(3, :left, "")])) == refused(3, 3, :out_of_bounds)
  expect refusal_of(() => applied("ab", [point(1, :left, ""), over(0, 2, "")]))
    == refused(1, 1, :overlaps)
}

test "a point may be at either end of a range, but not inside it" {
  markup = "<b>a</b><i>b</i>c"
  others = [over(0, 2, "Y"), point(0, :right, "X")]
  expect applied(markup, [point(2, :left, "Z")] + others) == "<b>X|Y</b><i>Z</i>c"
  expect refusal_of(() => applied(markup, [point(1, :left, "Z")] + others))
    == refused(1, 1, :overlaps)
}

test "at one offset come the range that ends, the left, the right and the range that starts" {
  edits = [over(1, 2, "4"), point(1, :right, "3"), point(1, :left, "2"), over(0, 1, "1")]
  expect applied(each("ab", "<br> <br>", "a <br>"), edits) == "1|2|3|4"
}

test "a point has to be in the text, and not inside a character or a stand-in" {
  markup = "<p>é<img></p>"
  side = each(Side.all)
  expect refusal_of(() => applied(markup, [point(1, side, "x")]))
    == refused(1, 1, :splits_character)
  expect refusal_of(() => applied(markup, [point(4, side, "x")])) == refused(4, 4, :splits_stand_in)
  outside = each(8, -1, Int.min_value(), Int.max_value())
  expect refusal_of(() => applied(markup, [point(outside, side, "x")]))
    == refused(outside, outside, :out_of_bounds)
  expect applied(markup, [point(7, side, "x")]) == "<p>é<img>x</p>"
  expect refusal_of(() => applied("<p></p>", [point(0, side, "x")])) == refused(0, 0, :empty)
  expect refusal_of(() => applied("<p></p>", [point(1, side, "x")]))
    == refused(1, 1, :out_of_bounds)
}

test "a hidden element may be inserted with blocks inside it, but not a block" {
  expect applied("<p>ab</p>", [point(2, :left, "<note><p>x</p></note>")])
    == "<p>ab<note><p>x</p></note></p>"
  expect refusal_of(() => applied("<p>ab</p>", [point(2, :left, "<p>x</p>")]))
    == refused(2, 2, :block_in_content)
}
