// Lets tests write their trees as HTML, with an element's name as its tag.

import html
import plaintext { Display, Node, Range, View }

pub fn display_of(name: Text) -> Display {
  match name {
    "p" | "div" | "ul" | "li" | "hr" | "table" | "tr" | "td" => :block
    "pre" => :preformatted
    "br" => :line_break
    "img" => :stand_in("[img]")
    "spacer" => :stand_in("")
    "note" => :hidden
    else => :inline
  }
}

pub fn view_of(markup: Str) -> View<Text> { View<Text>.new(parse(markup), display_of) }

// The range of the first place that a phrase appears.
pub fn range_of(view: View<Text>, phrase: Str) -> Range {
  start = view.text().find_bytes(phrase) else panic("the phrase is in the text")
  Range { start, end: start + phrase.size }
}

pub fn parse(markup: Str) -> List<Node<Text>> {
  var tokens = html.tokenizer(markup)
  parse_children(edit tokens)
}

fn parse_children(edit tokens: html.Tokenizer) -> List<Node<Text>> {
  var nodes = List<Node<Text>>()
  while tokens.next() is some(token) {
    match token {
      :text(text) => nodes.push(:text(text))
      :start(tag) if html.is_void(tag.name) => nodes.push(:element(tag.name, []))
      :start(tag) => nodes.push(:element(tag.name, parse_children(edit tokens)))
      :end(_) => break
      :comment(_) => {}
    }
  }

  nodes
}

pub fn markup_of(nodes: [Node<Text>]) -> Text {
  nodes
    .map(node => match node {
      :text(text) => text
      :element(name, []) if html.is_void(name) => "<{name}>"
      :element(name, children) => "<{name}>{markup_of(children)}</{name}>"
    })
    .join("")
}
