// Defines a document's visible text, for claims to refer to. None of this is compiled.

import ../../tree { Node, Styles }

// The things in a document that affect its text. A stand-in counts as its letters, and so does
// preformatted whitespace.
pub type Sign = letter(u8) | space | line_break | block_edge

pub spec fn signs<Tag: Owned>(
  nodes: [Node<Tag>],
  is_preformatted: Bool,
  styles: Styles<Tag>,
) -> [Sign] {
  nodes.flat_map(node => signs_of(node, is_preformatted, styles))
}

pub spec fn signs_of<Tag: Owned>(
  node: Node<Tag>,
  is_preformatted: Bool,
  styles: Styles<Tag>,
) -> [Sign] {
  match node {
    :text(text) => text_signs(text, is_preformatted)
    :element(tag, children) => match styles.display(tag) {
      :inline => signs(children, is_preformatted, styles)
      :block => [Sign.block_edge] + signs(children, is_preformatted, styles) + [Sign.block_edge]
      :preformatted => [Sign.block_edge] + signs(children, true, styles) + [Sign.block_edge]
      :line_break => [Sign.line_break]
      :stand_in(text) => text_signs(text, true)
      :hidden => []
    }
  }
}

pub spec fn text_signs(text: [u8], is_preformatted: Bool) -> [Sign] {
  text.map(byte => if byte is 9 | 10 | 12 | 13 | 32 and not is_preformatted {
    Sign.space
  } else {
    Sign.letter(byte)
  })
}

// The text so far, and what the reader has passed since its end.
pub spec data Reading { text: List<u8>, pause: Pause }
pub type Pause = not_begun | new_line | nothing | space | new_block

pub spec fn after_sign(before: Reading, sign: Sign) -> Reading {
  text = before.text
  match (sign, before.pause) {
    (:letter(byte), :space) => Reading { text: text + [' ', byte], pause: :nothing }
    (:letter(byte), :new_block) => Reading { text: text + ['\n', byte], pause: :nothing }
    (:letter(byte), _) => Reading { text: text + [byte], pause: :nothing }
    (:line_break, :new_block) => Reading { text: text + ['\n', '\n'], pause: :new_line }
    (:line_break, _) => Reading { text: text + ['\n'], pause: :new_line }
    (:space, :nothing) => Reading { text, pause: :space }
    (:space, _) | (:block_edge, :not_begun) => before
    (:block_edge, _) => Reading { text, pause: :new_block }
  }
}

pub spec fn after_signs(before: Reading, passed: [Sign]) -> Reading {
  last = passed.last() else return before
  after_sign(after_signs(before, passed[..passed.size - 1]), last)
}

pub spec fn visible_text<Tag: Owned>(nodes: [Node<Tag>], styles: Styles<Tag>) -> [u8] {
  after_signs(Reading { text: [], pause: :not_begun }, signs(nodes, false, styles)).text
}

pub proof fn read_in_two_parts(before: Reading, first: [Sign], second: [Sign]) {
  claim after_signs(before, first + second) == after_signs(after_signs(before, first), second)

  if second.size > 0 { read_in_two_parts(before, first, second[..second.size - 1]) }
}

pub proof fn letters_are_copied(before: Reading, text: [u8]) {
  require text.size > 0
  claim after_signs(before, text_signs(text, true))
    == Reading { text: after_sign(before, :letter(text[0])).text + text[1..], pause: :nothing }

  if text.size > 1 { letters_are_copied(before, text[..text.size - 1]) }
}
