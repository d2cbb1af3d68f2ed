// Flattens a tree into the text that a reader sees, and records where each part of it came from.

import ./places { Places }
import ./runs { Kind, Range, Run, Runs }
import ./tree { Node, Span, Styles }

import ./proofs/terms/items { items, items_of, text_items }
import ./proofs/terms/paths { Address, leads_into, leads_to }
import ./proofs/terms/reading {
  Pause, Reading, Sign, after_sign, after_signs, read_in_two_parts, signs, signs_of, text_signs,
  visible_text,
}
import ./proofs/terms/tracing { Thing, has_edge, is_traced, is_whitespace, things }

pub type Layout { pub readonly text: Text, pub readonly runs: Runs, pub readonly places: Places }
  claim @runs.sources.size == @text.size
  claim @runs.has_lone_boundaries()  // So each point has a neighbor on one side or the other.

pub fn Layout.new<Tag: Owned>(nodes: [Node<Tag>], styles: Styles<Tag>) -> Layout {
  claim result.text == visible_text(nodes, styles)
  claim is_traced(result.text, result.runs.sources, things(items(nodes, styles, [])))
  claim has_addresses(result.places, [], 0, nodes, styles)

  var writer = Writer {}
  writer.add_nodes(nodes, false, styles)
  Writer { bytes, runs, places, .. } = take writer
  text = bytes.into_text() else panic("only ASCII is dropped from the nodes' text")
  Layout { text, runs, places }
}

// The places give the true address of each position in some nodes, apart from the blocks' edges.
// The nodes begin at `start`, and are the children of the node at `parent`.
pub spec fn has_addresses<Tag: Owned>(
  places: Places,
  parent: [Int],
  start: Int,
  nodes: [Node<Tag>],
  styles: Styles<Tag>,
) -> Bool {
  every position in start..start + items(nodes, styles, []).size {
    items(nodes, styles, [])[position - start].content is :block_edge
      or (parent.is_prefix_of(places.address_of(position).path)
        and leads_to(places.address_of(position), parent.size, nodes, position - start, styles))
  }
}

spec fn has_addresses_in<Tag: Owned>(
  places: Places,
  path: [Int],
  start: Int,
  node: Node<Tag>,
  styles: Styles<Tag>,
) -> Bool {
  every position in start..start + items_of(node, styles, []).size {
    items_of(node, styles, [])[position - start].content is :block_edge
      or (path.is_prefix_of(places.address_of(position).path)
        and leads_into(places.address_of(position), path.size, node, position - start, styles))
  }
}

// What lies between the last visible thing and the next. A space or a boundary isn't written until
// something visible follows it, which is how they collapse, and why the text never ends with one.
// A space holds the position where its whitespace began.
type Gap = text_start | line_start | nothing | space(Int) | boundary

type Writer {
  bytes: List<u8> = [],
  gap: Gap = :text_start,
  position: Int = 0,
  runs: Runs = Runs.new(),
  places: Places = Places.new(),
  passed: ProofOnly<List<Thing>> = proof_only([]),
}

spec fn Writer.reading(self) -> Reading {
  pause: Pause = match @gap {
    :text_start => :not_begun
    :line_start => :new_line
    :nothing => :nothing
    :space(_) => :space
    :boundary => :new_block
  }

  Reading { text: @bytes, pause }
}

spec fn Writer.is_sound(self) -> Bool {
  is_traced(@bytes, @runs.sources, @passed)
    and @runs.reach() <= @position
    and @position == @passed.size
    and @runs.has_lone_boundaries()
    and @has_true_gap()
}

spec fn Writer.has_true_gap(self) -> Bool {
  last = @runs.sources.last() else return @gap is :text_start
  @gap is not :text_start
    and (@gap is :boundary) == has_edge(@passed, last.position, @position)
    and if @gap is :space(start) {
      0 <= last.position <= start
        and @runs.reach() <= start < @passed.size
        and is_whitespace(@passed[start])
    }
}

// The walk is in the same node as it was, and the positions that it had passed keep their
// addresses.
spec fn Writer.keeps_places(self, before: Writer) -> Bool {
  @places.ends_by(@position)
    and @places.open_path() == before.places.open_path()
    and every position in 0..before.position {
      @places.address_of(position) == before.places.address_of(position)
    }
}

fn Writer.add_nodes<Tag: Owned>(
  edit self,
  nodes: [Node<Tag>],
  is_preformatted: Bool,
  styles: Styles<Tag>,
) {
  proved require @is_sound() and @places.ends_by(@position)
  claim @is_sound() and @passed == old @passed + things(items(nodes, styles, []))
  claim @keeps_places(old self)
  claim has_addresses(@places, @places.open_path(), old @position, nodes, styles)
  claim @reading() == after_signs((old self).reading(), signs(nodes, is_preformatted, styles))

  for index, node in nodes {
    invariant @is_sound() and @passed == old @passed + things(items(nodes[..index], styles, []))
    invariant @keeps_places(old self)
    invariant has_addresses(@places, @places.open_path(), old @position, nodes[..index], styles)
    invariant @reading()
      == after_signs((old self).reading(), signs(nodes[..index], is_preformatted, styles))

    proof read_in_two_parts(
      (old self).reading(),
      signs(nodes[..index], is_preformatted, styles),
      signs_of(node, is_preformatted, styles),
    )

    @places.enter(index, @position)
    @add_node(node, is_preformatted, styles)
    @places.leave()
  }
}

fn Writer.add_node<Tag: Owned>(
  edit self,
  node: Node<Tag>,
  is_preformatted: Bool,
  styles: Styles<Tag>,
) {
  proved require @is_sound() and @places.ends_by(@position)
  proved require every later: Int {
    if later >= @position {
      @places.address_of(later) == Address { path: @places.open_path(), offset: later - @position }
    }
  }

  claim @is_sound() and @passed == old @passed + things(items_of(node, styles, []))
  claim @keeps_places(old self)
  claim has_addresses_in(@places, @places.open_path(), old @position, node, styles)
  claim @reading() == after_signs((old self).reading(), signs_of(node, is_preformatted, styles))

  match node {
    :text(text) => @add_text(text, is_preformatted)
    :element(tag, children) => {
      display = styles.display_of(tag)
      match display {
        :inline => @add_nodes(children, is_preformatted, styles)
        :block | :preformatted => {
          spec inner = signs(children, is_preformatted or display is :preformatted, styles)
          proof read_in_two_parts(@reading(), [Sign.block_edge], inner)
          proof read_in_two_parts(@reading(), [Sign.block_edge] + inner, [Sign.block_edge])
          @add_block_edge()
          @add_nodes(children, is_preformatted or display is :preformatted, styles)
          @add_block_edge()
        }
        :line_break => @add_line_break()
        :stand_in(text) if not text.is_empty() => @add_stand_in(text)
        :stand_in(_) | :hidden => @pass(:hidden)
      }
    }
  }
}

fn Writer.add_text(edit self, text: [u8], is_preformatted: Bool) {
  proved require @is_sound()
  claim @is_sound() and @passed == old @passed + text.map(byte => Thing.byte(byte))
  claim @reading() == after_signs((old self).reading(), text_signs(text, is_preformatted))

  for at, byte in text {
    invariant @reading()
      == after_signs((old self).reading(), text_signs(text[..at], is_preformatted))

    if not is_preformatted and is_collapsible(byte) { @add_space(byte) } else { @add_byte(byte) }
  }
}

// These are HTML's whitespace characters. A no-break space isn't one of them.
fn is_collapsible(byte: u8) -> Bool { byte is ' ' | '\t' | '\n' | '\r' | 0x0c }

fn Writer.add_byte(edit self, byte: u8) {
  proved require @is_sound()
  claim @is_sound() and @passed == old @passed + [Thing.byte(byte)]
  claim @reading() == after_sign((old self).reading(), :letter(byte))

  @close_gap()
  @write([byte], :characters, @position, @here())
  @pass(:byte(byte))
}

fn Writer.add_space(edit self, byte: u8) {
  proved require @is_sound() and is_collapsible(byte)
  claim @is_sound() and @passed == old @passed + [Thing.byte(byte)]
  claim @reading() == after_sign((old self).reading(), :space)

  if @gap is :nothing { @gap = :space(@position) }
  @pass(:byte(byte))
}

fn Writer.add_block_edge(edit self) {
  proved require @is_sound()
  claim @is_sound() and @passed == old @passed + [Thing.block_edge]
  claim @reading() == after_sign((old self).reading(), :block_edge)

  if @gap is not :text_start { @gap = :boundary }
  @pass(:block_edge)
}

fn Writer.add_line_break(edit self) {
  proved require @is_sound()
  claim @is_sound() and @passed == old @passed + [Thing.shown]
  claim @reading() == after_sign((old self).reading(), :line_break)

  var extent = @here()
  if @gap is :space(start) { extent.start = start } else { @close_gap() }
  @write("\n", :element, @position, extent)
  @gap = :line_start
  @pass(:shown)
}

fn Writer.add_stand_in(edit self, text: Str) {
  proved require @is_sound()
  require not text.is_empty()
  claim @is_sound() and @passed == old @passed + [Thing.shown]
  claim @reading() == after_signs((old self).reading(), text_signs(text, true))

  proof reading.letters_are_copied(@reading(), text)
  @close_gap()
  @write(text, :element, @position, @here())
  @pass(:shown)
}

fn Writer.close_gap(edit self) {
  proved require @is_sound()

  match @gap {
    :text_start | :nothing => {}
    :line_start => @runs.extend_last(@position)
    :space(start) => @write(" ", :characters, start, Span { start, end: @position })
    :boundary => @write("\n", :boundary, @position, Span { start: @position, end: @position })
  }

  @gap = :nothing
}

// Moves on by one position. Only proofs keep what was there.
fn Writer.pass(edit self, thing: Thing) {
  @position += 1
  @passed = proof_only(@passed + [thing])
}

fn Writer.here(self) -> Span { Span { start: @position, end: @position + 1 } }

inline fn Writer.write(edit self, text: [u8], kind: Kind, position: Int, extent: Span) {
  range = Range { start: @bytes.size, end: @bytes.size + text.size }
  @runs.add(Run { kind, range, position, extent })
  @bytes.extend(text)
}
