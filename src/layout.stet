// Flattens a tree into the text that a reader sees.

import ./tree { Display, Node }

pub type Layout { pub readonly text: Text }

pub fn Layout.new<Tag: Owned>(nodes: [Node<Tag>], display_of: fn(Tag) -> Display) -> Layout {
  var writer = Writer {}
  writer.add_nodes(nodes, false, display_of)
  Layout { text: writer.bytes.into_text() else panic("only ASCII is dropped from the nodes' text") }
}

// What lies between the last visible thing and the next. A space or a boundary isn't written until
// something visible follows it, which is how they collapse, and why the text never ends with one.
type Gap = text_start | line_start | nothing | space | boundary

type Writer { bytes: List<u8> = [], gap: Gap = :text_start }

fn Writer.add_nodes<Tag: Owned>(
  edit self,
  nodes: [Node<Tag>],
  is_preformatted: Bool,
  display_of: fn(Tag) -> Display,
) {
  for node in nodes { @add_node(node, is_preformatted, display_of) }
}

fn Writer.add_node<Tag: Owned>(
  edit self,
  node: Node<Tag>,
  is_preformatted: Bool,
  display_of: fn(Tag) -> Display,
) {
  match node {
    :text(text) => @add_text(text, is_preformatted)
    :element(tag, children) => {
      display = display_of(tag)
      match display {
        :inline => @add_nodes(children, is_preformatted, display_of)
        :block | :preformatted => {
          @add_block_edge()
          @add_nodes(children, is_preformatted or display is :preformatted, display_of)
          @add_block_edge()
        }
        :line_break => @add_line_break()
        :stand_in(text) if not text.is_empty() => @add_stand_in(text)
        :stand_in(_) | :hidden => {}
      }
    }
  }
}

fn Writer.add_text(edit self, text: [u8], is_preformatted: Bool) {
  for byte in text {
    if not is_preformatted and is_collapsible(byte) { @add_space() } else { @add_byte(byte) }
  }
}

// These are HTML's whitespace characters. A no-break space isn't one of them.
fn is_collapsible(byte: u8) -> Bool { byte is ' ' | '\t' | '\n' | '\r' | 0x0c }

fn Writer.add_byte(edit self, byte: u8) {
  @close_gap()
  @bytes.push(byte)
}

fn Writer.add_space(edit self) {
  if @gap is :nothing { @gap = :space }
}

fn Writer.add_block_edge(edit self) {
  if @gap is not :text_start { @gap = :boundary }
}

fn Writer.add_line_break(edit self) {
  if @gap is not :space { @close_gap() }
  @bytes.push('\n')
  @gap = :line_start
}

fn Writer.add_stand_in(edit self, text: Str) {
  @close_gap()
  @bytes.extend(text)
}

fn Writer.close_gap(edit self) {
  match @gap {
    :text_start | :line_start | :nothing => {}
    :space => @bytes.push(' ')
    :boundary => @bytes.push('\n')
  }

  @gap = :nothing
}
