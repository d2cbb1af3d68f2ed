// A slow, plain model of a document, one character at a time. It calls none of the package's code.

import plaintext { Display, Node }

pub type Kind = bold | paragraph | code | line_break | image | spacer | note

// Each element has its own id, so one can't be mistaken for another. A wrapper's is negative.
pub data Tag { kind: Kind, id: Int }

pub fn display_of(tag: Tag) -> Display {
  match tag.kind {
    :bold => :inline
    :paragraph => :block
    :code => :preformatted
    :line_break => :line_break
    :image => :stand_in("é ]")
    :spacer => :stand_in("")
    :note => :hidden
  }
}

pub type Content = letter(Char) | edge | whole(Tag, List<Node<Tag>>)

// One thing in the document, seen or not, and where it is.
pub data Cell { content: Content, enclosing: List<Tag>, path: List<Int>, offset: Int? = none }

pub fn cells_of(nodes: [Node<Tag>], enclosing: [Tag] = [], parent: [Int] = []) -> List<Cell> {
  var cells = List<Cell>()
  for index, node in nodes {
    path = parent + [index]
    match node {
      :text(text) => {
        var offset = 0
        for letter in text.chars {
          cells.push(Cell { content: :letter(letter), enclosing, path, offset })
          offset += letter.utf8_size()
        }
      }
      :element(tag, children) if tag.kind is :bold | :paragraph | :code => {
        edge = Cell { content: :edge, enclosing: enclosing + [tag], path }
        if tag.kind is not :bold { cells.push(edge) }
        cells.append(cells_of(children, enclosing + [tag], path))
        if tag.kind is not :bold { cells.push(edge) }
      }
      :element(tag, children) =>
        cells.push(Cell { content: :whole(tag, children), enclosing, path })
    }
  }

  cells
}

fn Cell.is_collapsible(self) -> Bool {
  @content is :letter(' ' | '\n') and not @enclosing.any(tag => tag.kind is :code)
}

fn Cell.is_line_break(self) -> Bool { @content is :whole(tag, _) and tag.kind is :line_break }

// What a cell shows whatever is around it.
fn Cell.solid_text(self) -> Text? {
  match @content {
    :letter(letter) if not @is_collapsible() => "{letter}"
    :whole(tag, _) if tag.kind is :line_break => "\n"
    :whole(tag, _) if tag.kind is :image => "é ]"
    else => none
  }
}

// One thing that a reader sees. `cell` is none for a boundary, and `swallowed` is the whitespace
// that collapsed into it.
pub data Glyph { text: Text, cell: Int?, swallowed: List<Int> = [] }

pub fn glyphs_of(cells: [Cell]) -> List<Glyph> {
  var glyphs = List<Glyph>(), previous: Int? = none
  for at, cell in cells {
    text = cell.solid_text() else continue
    var glyph = Glyph { text, cell: at }
    if previous is some(before) {
      between = List.filled_by(at - before - 1, step => before + 1 + step)
      spaces = between.filter(index => cells[index].is_collapsible())
      if between.any(index => cells[index].content is :edge) {
        glyphs.push(Glyph { text: "\n", cell: none })
      } else if cells[before].is_line_break() {
        glyphs[glyphs.size - 1].swallowed.append(spaces)
      } else if cell.is_line_break() {
        glyph.swallowed = spaces
      } else if not spaces.is_empty() {
        glyphs.push(Glyph { text: " ", cell: spaces[0], swallowed: spaces })
      }
    }

    glyphs.push(glyph)
    previous = at
  }

  glyphs
}

pub fn text_of(glyphs: [Glyph]) -> Text { glyphs.map(glyph => glyph.text).join("") }

// What each cell holds and what encloses it, whichever node it's in.
pub fn formatted(cells: [Cell]) -> List<(Content, List<Tag>)> {
  cells.map(cell => (cell.content, cell.enclosing))
}

// The offset where a glyph begins. The index after the last gives the text's size.
pub fn offset_of(glyphs: [Glyph], index: Int) -> Int { text_of(glyphs[..index]).size }

// The indexes of the cells that these glyphs show.
pub fn seen_cells(glyphs: [Glyph]) -> List<Int> { glyphs.filter_map(glyph => glyph.cell) }

// Whether any of the paths leads to the node at `start`, or on into it.
pub fn any_goes_through(paths: [List<Int>], start: [Int]) -> Bool {
  paths.any(path => path.starts_with(start))
}
