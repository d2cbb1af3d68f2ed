// Runs each call on documents that are long or wide, with an edit in every part of them. Work that
// grew with the square of the size wouldn't finish. Then wraps and unwraps ranges that all overlap.
// The tests of depth are in deep.stet.

import plaintext { Display, Edit, Node, Range, Replacement, Side, View, Wrapping }
import tasks

type Tag = paragraph | bold | link(Int)

data WrongAnswer { document: Text, call: Text }

fn display_of(tag: Tag) -> Display {
  if tag is :paragraph { :block } else { :inline }
}

const sentence = "The quick brown fox jumps over the lazy dog."
const sentence_count = 200_000
const nested_sentence_count = 2000  // Each origin has its whole path, so these cost far more.
const overlap_limits = tasks.Limits { memory: 500_000_000 }

fn scattered_sentence() -> List<Node<Tag>> {
  [
    :text("\n  The qu"),
    :element(:bold, [:text("ick  br")]),
    :text("own fox jumps over the lazy dog."),
  ]
}

// A document whose text is sentences, with one byte between each and the next. `ranges` has the
// "quick brown" of each. `link_count` is how many of its elements are links.
data Document { name: Text, view: View<Tag>, ranges: List<Range>, link_count: Int }

fn Document.new(
  name: Str,
  take nodes: List<Node<Tag>>,
  count: Int,
  link_count: Int = 0,
) -> Document {
  ranges = List.filled_by(count, index => {
    start = index * (sentence.size + 1) + "The ".size
    Range { start, end: start + "quick brown".size }
  })

  view = timed("{name}: view", () => View<Tag>.new(nodes, display_of))
  Document { name, view, ranges, link_count }
}

fn Document.check_each_call(self) {
  @check_origins()
  @check_replace()
  @check_wrap()
  @check_unwrap()
  @check_apply()
}

fn Document.check_origins(self) {
  found = timed("{@name}: origins", () => @ranges.flat_map(range => @view.origins(range)))
  if found.sum(origin => origin.range.end - origin.range.start)
      != @ranges.size * "quick brown".size {
    fail WrongAnswer { document: @name, call: "origins" }
  }
}

fn Document.check_replace(self) {
  replacements = @ranges.map(range => Replacement { range, text: "red" })
  replaced = timed("{@name}: replace", () => @view.replace(replacements))
  check_text(@name, "replace", replaced, @view.text().replace("quick brown", "red"))
}

fn Document.bold_phrases(self) -> List<Wrapping<Tag>> {
  @ranges.map(range => Wrapping { range, tag: Tag.bold })
}

fn Document.check_wrap(self) {
  wrapped = timed("{@name}: wrap", () => @view.wrap(@bold_phrases()))
  check_text(@name, "wrap", wrapped, @view.text())
}

// This takes off the wrappers, and the bold elements that were there before.
fn Document.check_unwrap(self) {
  unwrap_leaving(@link_count, @name, @view.wrap(@bold_phrases()), @bold_phrases())
}

fn Document.check_apply(self) {
  edits = @ranges.reversed().flat_map(
    range => [
      Edit<Tag> { target: :point(range.end + 1, :left), content: [:text("old ")] },
      Edit<Tag> { target: :range(range), content: [:element(:bold, [:text("red")])] },
    ].list()
  )

  applied = timed("{@name}: apply", () => @view.apply(edits))
  check_text(@name, "apply", applied, @view.text().replace("quick brown", "red old"))
}

fn check_text(document: Str, call: Str, take nodes: List<Node<Tag>>, expected: Str) {
  if View<Tag>.new(nodes, display_of).text() != expected { fail WrongAnswer { document, call } }
}

// Every point on the left removes the same long run of whitespace.
fn insert_at_one_point(count: Int) {
  view = View<Tag>.new([:text("a{" ".repeat(count)}b")], display_of)
  edits = List.filled_by(count, at => Edit<Tag> {
    target: :point(2, Side.all[at % 2]),
    content: [:text("{at % 2}")],
  })

  applied = timed("one point: apply", () => view.apply(edits))
  check_text("one point", "apply", applied, "a {"0".repeat(count / 2)}{"1".repeat(count / 2)}b")
}

// Each range has to lie inside the one before it, so that each gets just one wrapper.
fn wrap_nested(document: Str, take nodes: List<Node<Tag>>, ranges: [Range]) {
  view = View<Tag>.new(nodes, display_of)
  requests = ranges.map(range => Wrapping { range, tag: Tag.bold })
  count = timed(
    "{document}: wrap",
    () => tasks.isolated(overlap_limits, () => inline_count(view.wrap(requests))),
  )

  if count != ranges.size { fail WrongAnswer { document, call: "wrap" } }
}

// Unwrapping has to leave the same text, in this many inline elements.
fn unwrap_leaving(
  count: Int,
  document: Str,
  take nodes: List<Node<Tag>>,
  requests: [Wrapping<Tag>],
) {
  view = View<Tag>.new(nodes, display_of)
  unwrapped = timed("{document}: unwrap", () => view.unwrap(requests))
  check_text(document, "unwrap", unwrapped, view.text())
  if inline_count(unwrapped) != count { fail WrongAnswer { document, call: "unwrap" } }
}

fn off(tag: Tag, start: Int, end: Int) -> Wrapping<Tag> {
  Wrapping { range: Range { start, end }, tag }
}

fn unwrap_wide(count: Int) {
  links = List.filled_by(count, at => Node<Tag>.element(:link(at), [:text("ab")]))
  each_link = List.filled_by(count, at => off(:link(at), at * 2, at * 2 + 2))
  unwrap_leaving(0, "different tags", links, each_link.reversed())

  overlapping = List.filled_by(count, at => off(:link(at % 10), at / 10, count + at))
  unwrap_leaving(count - 10, "ten tags that overlap", links, overlapping)
  unwrap_leaving(
    0,
    "every tag at once",
    [links[7]],
    List.filled_by(count, at => off(:link(at), 0, 2)),
  )

  halves = List.filled_by(count, at => off(:bold, at * 2, at * 2 + 1))
  unwrap_leaving(count * 3, "half of each link", [:element(:bold, links)], halves)
  unwrap_leaving(count, "half of one node", [:element(:bold, [:text("ab".repeat(count))])], halves)
}

// This doesn't recurse, since the tree is as deep as there are ranges.
fn inline_count(take nodes: List<Node<Tag>>) -> Int {
  var count = 0
  while nodes.pop() is some(node) {
    if take node is :element(tag, children) {
      if tag is not :paragraph { count += 1 }
      nodes.append(children)
    }
  }

  count
}

// Ranges of a text of this size. From one to the next, each end moves inward by its step.
fn shrinking(count: Int, size: Int, start_step: Int, end_step: Int) -> List<Range> {
  List.filled_by(count, at => Range { start: at * start_step, end: size - at * end_step })
}

fn timed<T: Owned, E>(name: Str, work: fn() -> T fails E) -> T fails E {
  started = Clock.monotonic()
  answer = work()
  Console.print("{name} took {(Clock.monotonic() - started).ms()} ms")
  answer
}

// Each sentence ends with a link that holds the rest.
fn nested_sentences(count: Int) -> List<Node<Tag>> {
  var nested = List<Node<Tag>>()
  for _ in 0..count {
    var outer = scattered_sentence()
    outer.push(:element(:link(0), nested))
    nested = outer
  }

  nested
}

fn main() {
  sentences = List.filled(sentence_count, scattered_sentence())
  blocks = sentences.map(nodes => Node<Tag>.element(:paragraph, nodes))
  Document.new("many blocks", blocks, sentence_count).check_each_call()
  Document.new("one block", sentences.flat_map(nodes => nodes), sentence_count).check_each_call()
  one_node = Node<Tag>.text("{sentence}  ".repeat(sentence_count))
  Document.new("one node", [one_node], sentence_count).check_each_call()
  count = nested_sentence_count
  Document.new("nested links", nested_sentences(count), count, link_count: count).check_each_call()

  insert_at_one_point(200_000)
  unwrap_wide(200_000)

  letters: List<Node<Tag>> = [:text("a".repeat(10_000))]
  wrap_nested("same middle", letters, shrinking(5000, 10_000, 1, 1))
  wrap_nested("same start", letters, shrinking(5000, 10_000, 0, 1))
  wrap_nested("same end", letters, shrinking(5000, 10_000, 1, 0))
  wrap_nested("same range", letters, shrinking(1_000_000, 10_000, 0, 0))
}
