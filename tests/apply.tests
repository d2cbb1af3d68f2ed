import plaintext { Edit, Node, Range, Reason, Refusal, View }
import ./markup { display_of, markup_of, parse, view_of }

fn over(start: Int, end: Int, content: Str) -> Edit<Text> {
  Edit { target: :range(Range { start, end }), content: parse(content) }
}

// The result as markup, with a | between text nodes that are side by side.
fn applied(markup: Str, edits: [Edit<Text>]) -> Text {
  markup_of(with_seams(view_of(markup).apply(edits)))
}

fn with_seams(nodes: [Node<Text>]) -> List<Node<Text>> {
  List.filled_by(nodes.size, at => match nodes[at] {
    :text(text) if at > 0 and nodes[at - 1] is :text(_) => Node<Text>.text("|{text}")
    :text(text) => Node<Text>.text(text)
    :element(name, children) => Node<Text>.element(name, with_seams(children))
  })
}

fn refusal_of(markup: Str, edits: [Edit<Text>]) -> Refusal? {
  _ = view_of(markup).apply(edits) catch refusal { return refusal }
  none
}

fn refused(start: Int, end: Int, reason: Reason) -> Refusal {
  Refusal { range: Range { start, end }, reason }
}

test "a range's content goes where its first character stood, in the same elements" {
  expect applied(`<p>To <b>{{add</b>ress}}.</p>`, [over(3, 14, "1 Elm St<br><a>map</a>")])
    == "<p>To <b>1 Elm St<br><a>map</a></b>.</p>"
  expect applied("a <b><br></b> c", [over(1, 2, "<img>")]) == "a<b><img></b>c"
}

test "a text node is split only where content goes in, with no empty halves" {
  expect applied("<p>a :) b</p>", [over(2, 4, "<img>")]) == "<p>a <img> b</p>"
  expect applied("<p>a :) b</p>", [over(2, 4, "X")]) == "<p>a |X| b</p>"
  expect applied("<p>a :) b</p>", [over(2, 4, "")]) == "<p>a  b</p>"
  expect view_of("ab").apply([over(1, 2, "<br>"), over(0, 1, "<img>")]) == parse("<img><br>")
}

test "content arrives as it's given, even its empty nodes" {
  content: List<Node<Text>> = [:text(""), :element("i", []), :text("x"), :text("y"), :text("")]
  given = content[..each(1, 2, 5)]
  expect view_of("<b>a</b>").apply([Edit { ..over(0, 1, ""), content: given }])
    == [Node<Text>.element("b", given)]
}

test "content with a block is refused, at any depth" {
  request = over(0, 1, each("<b><p>x</p></b>", "<hr>", "x<b>y</b><i><b><pre></pre></b></i>"))
  expect refusal_of("<p>ab</p>", [request]) == refused(0, 1, :block_in_content)
  expect view_of("<p>ab</p>").refusal_to_apply(request) == :block_in_content
  expect "{refused(0, 1, :block_in_content)}"
    == "the range 0..1 can't take content that has a block"
}

test "content may have a block among children that aren't looked at" {
  holder = Node<Text>.element(each("note", "img", "spacer", "br"), parse("<p>x</p>"))
  expect view_of("a").apply([Edit { ..over(0, 1, ""), content: [holder] }]) == [holder]
}

test "within one edit, a bad range comes first, then bad content, then an overlap" {
  first = over(0, 2, "x")
  expect refusal_of("ab<p>c</p>", [first, over(1, 4, "<hr>")]) == refused(1, 4, :crosses_block)
  expect refusal_of("ab<p>c</p>", [first, over(1, 1, "<hr>")]) == refused(1, 1, :empty)
  expect refusal_of("ab<p>c</p>", [first, over(1, 2, "<hr>")]) == refused(1, 2, :block_in_content)
  expect refusal_of("ab<p>c</p>", [over(1, 2, "y"), first]) == refused(1, 2, :overlaps)
}

test "with no edits, the document comes back as it was" {
  view = view_of(each("", " <p> a <b></b><img> </p><note>n</note>"))
  expect view.apply([]) == view.nodes
}
