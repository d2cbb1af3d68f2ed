// Defines what it means for a text to map back to a document, for claims to refer to. None of this
// is compiled.

import ../../runs { Source }
import ./items { Item }

// An item without its tags.
pub type Thing = byte(u8) | block_edge | shown | hidden

pub spec fn things<Tag: Owned>(all: [Item<Tag>]) -> [Thing] { all.map(item => thing_of(item)) }

spec fn thing_of<Tag: Owned>(item: Item<Tag>) -> Thing {
  match item.content {
    :byte(byte) => :byte(byte)
    :block_edge => :block_edge
    :shown(_) => :shown
    :hidden(_) => :hidden
  }
}

// Each byte of the text leads to something that shows it, in document order. The text has a
// boundary just where a block's edge was passed.
pub spec fn is_traced(text: [u8], sources: [Source], document: [Thing]) -> Bool {
  sources.size == text.size
    and (every offset, source in sources { shows(document, source, text[offset]) })
    and every offset in 1..sources.size { follows(document, sources[offset - 1], sources[offset]) }
}

spec fn shows(document: [Thing], source: Source, byte: u8) -> Bool {
  if source.kind is :boundary {
    return byte == '\n' and 0 <= source.position <= document.size
  }

  if not 0 <= source.position < document.size { return false }
  thing = document[source.position]
  if source.kind is :element {
    thing is :shown
  } else {
    thing == :byte(byte) or (byte == ' ' and is_whitespace(thing))
  }
}

spec fn follows(document: [Thing], before: Source, source: Source) -> Bool {
  before.position <= source.position
    and (source.kind is :boundary) == has_edge(document, before.position, source.position)
}

pub spec fn is_whitespace(thing: Thing) -> Bool { thing is :byte(9 | 10 | 12 | 13 | 32) }

pub spec fn has_edge(document: [Thing], start: Int, end: Int) -> Bool {
  any position, thing in document { start <= position < end and thing is :block_edge }
}

// A stretch of the text that has no boundary passes no block's edge.
pub proof fn stays_in_block(
  text: [u8],
  sources: [Source],
  document: [Thing],
  first: Int,
  last: Int,
) {
  require is_traced(text, sources, document), 0 <= first <= last < sources.size
  require every offset in first..=last { sources[offset].kind is not :boundary }
  claim not has_edge(document, sources[first].position, sources[last].position)
  decreases last - first

  if first < last { stays_in_block(text, sources, document, first, last - 1) }
}
