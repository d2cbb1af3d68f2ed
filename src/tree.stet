// The document tree, and the ways that its elements can appear in the text.

// A document is a list of nodes. `Tag` is the caller's own type, and holds all that there is to say
// about an element apart from its children, such as its name and attributes.
pub type Node<Tag: Owned> = text(Text) | element(Tag, List<Node<Tag>>)

// How an element appears in the text. The children of the last three cases are never looked at.
// - `:inline`: its children flow with the text around it, as with bold text or a link.
// - `:block`: a newline sets its children apart from the text around it, as with a paragraph.
// - `:preformatted`: a block in which whitespace isn't collapsed, at any depth.
// - `:line_break`: a newline that doesn't end the block.
// - `:stand_in(text)`: exactly this text, as for an image. With an empty text, it's hidden.
// - `:hidden`: nothing, as with a script or a comment.
pub type Display = inline | block | preformatted | line_break | stand_in(Text) | hidden

// Holds the caller's function as a value, which a proof can name as it can't a function parameter.
pub data Styles<Tag: Owned> { display_of: fn(Tag) -> Display }

// Claims use this in place of `display_of`, or an importer would have to prove that theirs can't
// panic. If it does panic, so does the call that the claim is about, and any display would do.
pub spec fn Styles.display(self, tag: Tag) -> Display {
  if @ask(tag) returns _ { @ask(tag) } else { :hidden }
}

// `returns` can't be asked of a stored function.
fn Styles.ask(self, tag: Tag) -> Display { @display_of(tag) }

// The positions from `start` up to but not including `end`.
//
// Positions count through the tree in document order. There's one for each byte of a text node, for
// each of a block's two edges, and for each line break, stand-in or hidden element. An inline
// element has none of its own. "Offset" and "range" always refer to bytes of a text, and not to
// positions.
pub data Span { start: Int, end: Int }

pub spec fn Span.has(self, position: Int) -> Bool { @start <= position < @end }

// The same test for code, whose numbers have limits that a proof's don't.
pub fn Span.includes(self, position: Int) -> Bool { @start <= position < @end }

pub spec fn any_has(spans: [Span], position: Int) -> Bool {
  any span in spans { span.has(position) }
}

// The spans are in order, and don't overlap.
pub spec fn are_apart(spans: [Span]) -> Bool {
  every later, span in spans {
    span.start <= span.end and every earlier in 0..later { spans[earlier].end <= span.start }
  }
}

// Whether this span has all of the other, and more.
pub fn Span.surrounds(self, other: Span) -> Bool {
  @start <= other.start and other.end <= @end and self != other
}
