// Runs each call on documents that are long, wide or deep, with an edit in every part of them. Work
// that grew with the square of the size wouldn't finish. Then wraps and unwraps ranges that all
// overlap.

import plaintext { Display, Edit, Node, Range, Replacement, Side, View, Wrapping }
import tasks

type Tag = paragraph | bold | link(Int)

data WrongAnswer { document: Text, call: Text }

fn display_of(tag: Tag) -> Display {
  if tag is :paragraph { :block } else { :inline }
}

const sentence = "The quick brown fox jumps over the lazy dog."
const sentence_count = 200_000
const deepest = 2000
const overlap_limits = tasks.Limits { memory: 500_000_000 }

fn scattered_sentence() -> List<Node<Tag>> {
  [
    :text("\n  The qu"),
    :element(:bold, [:text("ick  br")]),
    :text("own fox jumps over the lazy dog."),
  ]
}

// The document's text has to be `count` sentences, with one byte between each and the next.
fn exercise(document: Str, take nodes: List<Node<Tag>>, count: Int, link_count: Int = 0) {
  ranges = List.filled_by(count, index => {
    start = index * (sentence.size + 1) + "The ".size
    Range { start, end: start + "quick brown".size }
  })

  view = timed("{document}: view", () => View<Tag>.new(nodes, display_of))
  found = timed("{document}: origins", () => ranges.flat_map(range => view.origins(range)))
  if found.sum(origin => origin.range.end - origin.range.start) != count * "quick brown".size {
    fail WrongAnswer { document, call: "origins" }
  }

  replaced = timed("{document}: replace", () => view.replace(ranges.map(range => Replacement {
    range,
    text: "red",
  })))

  if View<Tag>.new(replaced, display_of).text() != view.text().replace("quick brown", "red") {
    fail WrongAnswer { document, call: "replace" }
  }

  wrapped = timed("{document}: wrap", () => view.wrap(ranges.map(range => Wrapping {
    range,
    tag: Tag.bold,
  })))

  if View<Tag>.new(wrapped, display_of).text() != view.text() {
    fail WrongAnswer { document, call: "wrap" }
  }

  // This takes off the wrappers, and the bold elements that were there before.
  unwrap_leaving(link_count, document, wrapped, ranges.map(range => Wrapping {
    range,
    tag: Tag.bold,
  }))

  edits = ranges.reversed().flat_map(
    range => [
      Edit<Tag> { target: :point(range.end + 1, :left), content: [:text("old ")] },
      Edit<Tag> { target: :range(range), content: [:element(:bold, [:text("red")])] },
    ].list()
  )

  applied = timed("{document}: apply", () => view.apply(edits))
  if View<Tag>.new(applied, display_of).text() != view.text().replace("quick brown", "red old") {
    fail WrongAnswer { document, call: "apply" }
  }
}

// Every point on the left removes the same long run of whitespace.
fn insert_at_one_point(count: Int) {
  view = View<Tag>.new([:text("a{" ".repeat(count)}b")], display_of)
  edits = List.filled_by(count, at => Edit<Tag> {
    target: :point(2, Side.all[at % 2]),
    content: [:text("{at % 2}")],
  })

  applied = timed("one point: apply", () => view.apply(edits))
  expected = "a {"0".repeat(count / 2)}{"1".repeat(count / 2)}b"
  if View<Tag>.new(applied, display_of).text() != expected {
    fail WrongAnswer { document: "one point", call: "apply" }
  }
}

// Each range has to lie inside the one before it, so that each gets just one wrapper.
fn wrap_nested(document: Str, take nodes: List<Node<Tag>>, ranges: [Range]) {
  view = View<Tag>.new(nodes, display_of)
  requests = ranges.map(range => Wrapping { range, tag: Tag.bold })
  count = timed(
    "{document}: wrap",
    () => tasks.isolated(overlap_limits, () => inline_count(view.wrap(requests))),
  )

  if count != ranges.size { fail WrongAnswer { document, call: "wrap" } }
}

// Unwrapping has to leave the same text, in this many inline elements.
fn unwrap_leaving(
  count: Int,
  document: Str,
  take nodes: List<Node<Tag>>,
  requests: [Wrapping<Tag>],
) {
  view = View<Tag>.new(nodes, display_of)
  unwrapped = timed("{document}: unwrap", () => view.unwrap(requests))
  if View<Tag>.new(unwrapped, display_of).text() != view.text()
      or inline_count(unwrapped) != count {
    fail WrongAnswer { document, call: "unwrap" }
  }
}

fn off(tag: Tag, start: Int, end: Int) -> Wrapping<Tag> {
  Wrapping { range: Range { start, end }, tag }
}

fn unwrap_wide(count: Int) {
  links = List.filled_by(count, at => Node<Tag>.element(:link(at), [:text("ab")]))
  each_link = List.filled_by(count, at => off(:link(at), at * 2, at * 2 + 2))
  unwrap_leaving(0, "different tags", links, each_link.reversed())

  overlapping = List.filled_by(count, at => off(:link(at % 10), at / 10, count + at))
  unwrap_leaving(count - 10, "ten tags that overlap", links, overlapping)
  unwrap_leaving(
    0,
    "every tag at once",
    [links[7]],
    List.filled_by(count, at => off(:link(at), 0, 2)),
  )

  halves = List.filled_by(count, at => off(:bold, at * 2, at * 2 + 1))
  unwrap_leaving(count * 3, "half of each link", [:element(:bold, links)], halves)
  unwrap_leaving(count, "half of one node", [:element(:bold, [:text("ab".repeat(count))])], halves)

  var blocks = links
  for _ in 0..deepest { blocks = [:element(:paragraph, blocks)] }
  unwrap_leaving(count * 3, "deep in blocks", [:element(:bold, blocks)], halves)
}

// Each level has a letter, and then the next level.
fn unwrap_deep(depth: Int) {
  var nested = List<Node<Tag>>()
  for _ in 0..depth {
    nested.insert(0, :text("a"))
    nested = [:element(:bold, nested)]
  }

  unwrap_leaving(0, "every level", nested, [off(:bold, 0, depth)])
  unwrap_leaving(depth, "part of every level", nested, [off(:bold, 0, depth - 1)])
  unwrap_leaving(
    depth * 2,
    "through every level",
    [:element(:link(0), nested)],
    [off(:link(0), 0, depth - 1)],
  )
}

// This doesn't recurse, since the tree is as deep as there are ranges.
fn inline_count(take nodes: List<Node<Tag>>) -> Int {
  var count = 0
  while nodes.pop() is some(node) {
    if take node is :element(tag, children) {
      if tag is not :paragraph { count += 1 }
      nodes.append(children)
    }
  }

  count
}

// Ranges of a text of this size. From one to the next, each end moves inward by its step.
fn shrinking(count: Int, size: Int, start_step: Int, end_step: Int) -> List<Range> {
  List.filled_by(count, at => Range { start: at * start_step, end: size - at * end_step })
}

fn timed<T: Owned, E>(name: Str, work: fn() -> T fails E) -> T fails E {
  started = Clock.monotonic()
  answer = work()
  Console.print("{name} took {(Clock.monotonic() - started).ms()} ms")
  answer
}

fn main() {
  sentences = List.filled(sentence_count, scattered_sentence())
  exercise(
    "many blocks",
    sentences.map(nodes => Node<Tag>.element(:paragraph, nodes)),
    sentence_count,
  )
  exercise("one block", sentences.flat_map(nodes => nodes), sentence_count)
  exercise("one node", [:text("{sentence}  ".repeat(sentence_count))], sentence_count)

  var nested = List<Node<Tag>>()
  for _ in 0..deepest {
    var outer = scattered_sentence()
    outer.push(:element(:link(0), nested))
    nested = outer
  }

  exercise("deep", nested, deepest, link_count: deepest)
  insert_at_one_point(200_000)
  unwrap_wide(200_000)
  unwrap_deep(50_000)

  letters: List<Node<Tag>> = [:text("a".repeat(10_000))]
  wrap_nested("same middle", letters, shrinking(5000, 10_000, 1, 1))
  wrap_nested("same start", letters, shrinking(5000, 10_000, 0, 1))
  wrap_nested("same end", letters, shrinking(5000, 10_000, 1, 0))
  wrap_nested("same range", letters, shrinking(1_000_000, 10_000, 0, 0))
}
