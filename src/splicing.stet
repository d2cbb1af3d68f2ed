// Rebuilds a tree with some spans of it replaced by text.

import ./tree { Node, Span, Styles }

// Removes a span, and puts a text at the position `at` inside it. That's the span's first visible
// position, which comes after its start if it begins with the whitespace before a line break.
pub data Splice { span: Span, at: Int, text: Text }

// The splices have to be in order, and none may be empty or overlap another.
pub fn apply<Tag: Owned + Copy>(
  nodes: [Node<Tag>],
  splices: [Splice],
  styles: Styles<Tag>,
) -> List<Node<Tag>> {
  var cursor = Cursor {}
  splice_nodes(nodes, splices, edit cursor, styles)
}

// What becomes of one position.
type Fate = kept | replaced(Str) | removed

// `done` counts the splices that lie wholly before the position.
type Cursor { position: Int = 0, done: Int = 0 }

fn Cursor.advance(edit self, splices: [Splice]) -> Fate {
  position = @position
  @position += 1
  splice = splices.get(@done) else return :kept
  if position < splice.span.start { return :kept }
  if @position == splice.span.end { @done += 1 }
  if position == splice.at { :replaced(splice.text) } else { :removed }
}

fn splice_nodes<Tag: Owned + Copy>(
  nodes: [Node<Tag>],
  splices: [Splice],
  edit cursor: Cursor,
  styles: Styles<Tag>,
) -> List<Node<Tag>> {
  var spliced = List<Node<Tag>>()
  for node in nodes {
    if splice_node(node, splices, edit cursor, styles) is some(left) { spliced.push(left) }
  }

  spliced
}

// Returns none if nothing is left of the node.
fn splice_node<Tag: Owned + Copy>(
  node: Node<Tag>,
  splices: [Splice],
  edit cursor: Cursor,
  styles: Styles<Tag>,
) -> Node<Tag>? {
  match node {
    :text("") => node
    :text(text) => text_node(splice_text(text, splices, edit cursor))
    :element(tag, children) => match styles.display_of(tag) {
      :inline => {
        left = splice_nodes(children, splices, edit cursor, styles)
        if left.is_empty() and not children.is_empty() { none } else { :element(tag, left) }
      }
      :block | :preformatted => {
        _ = cursor.advance(splices)
        left = splice_nodes(children, splices, edit cursor, styles)
        _ = cursor.advance(splices)
        :element(tag, left)
      }
      :hidden | :stand_in("") => {
        _ = cursor.advance(splices)
        node
      }
      :line_break | :stand_in(_) => match cursor.advance(splices) {
        :kept => node
        :replaced(text) => text_node(text)
        :removed => none
      }
    }
  }
}

fn splice_text(text: [u8], splices: [Splice], edit cursor: Cursor) -> Text {
  var bytes = List<u8>()
  bytes.reserve(text.size)
  for byte in text {
    match cursor.advance(splices) {
      :kept => bytes.push(byte)
      :replaced(new_text) => bytes.extend(new_text)
      :removed => {}
    }
  }

  bytes.into_text() else panic("a splice covers whole characters")
}

fn text_node<Tag: Owned>(take text: Text) -> Node<Tag>? {
  if text.is_empty() { none } else { :text(text) }
}
