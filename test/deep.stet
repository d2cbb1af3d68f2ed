// Runs each call on documents that are deeply nested, and checks its answer. Each unwrapping has a
// limit on its time and memory.

import html
import plaintext { Display, Edit, Node, Range, Replacement, View, Wrapping }
import tasks

type Tag = mark | b | p

fn display_of(tag: Tag) -> Display {
  if tag is :p { :block } else { :inline }
}

const deepest = 150_000  // This is the depth that README.md gives.
const limits = tasks.Limits { cpu: :total(30s), memory: 500_000_000 }

fn off(tag: Tag, start: Int, end: Int) -> Wrapping<Tag> {
  Wrapping { range: Range { start, end }, tag }
}

// Some markup inside these elements, which are outermost first.
fn nested(levels: [Tag], markup: Str) -> Text {
  starts = levels.map(tag => "<{tag.name}>").join("")
  ends = levels.reversed().map(tag => "</{tag.name}>").join("")
  "{starts}{markup}{ends}"
}

fn times(count: Int, levels: [Tag]) -> List<Tag> {
  List.filled_by(count * levels.size, at => levels[at % levels.size])
}

// This and `markup_of` don't recurse, so that only the package can run out of stack.
fn parse(markup: Str) -> List<Node<Tag>> {
  var tokens = html.tokenizer(markup), nodes = List<Node<Tag>>(), outer = List<List<Node<Tag>>>()
  while tokens.next() is some(token) {
    match token {
      :text(text) => nodes.push(:text(text))
      :start(_) => outer.push(replace(edit nodes, []))
      :end(name) => {
        children = replace(edit nodes, outer.pop() else panic("each end has a start"))
        nodes.push(:element(Tag.from_name(name) else panic("the tag is known"), children))
      }
      :comment(_) => {}
    }
  }

  nodes
}

fn markup_of(take nodes: List<Node<Tag>>) -> Text {
  var markup = ""
  nodes.reverse()
  while nodes.pop() is some(node) {
    match take node {
      :text(text) => markup.add(text)
      :element(tag, children) => {
        markup.add("<{tag.name}>")
        nodes.push(:text("</{tag.name}>"))
        var rest = children
        while rest.pop() is some(child) { nodes.push(child) }
      }
    }
  }

  markup
}

type Checks { failed: Int = 0 }

fn Checks.unwrap(edit self, name: Str, markup: Str, requests: [Wrapping<Tag>], expected: Str) {
  view = View<Tag>.new(parse(markup), display_of)
  started = Clock.monotonic()
  found = tasks.isolated(
    limits,
    () => markup_of(view.unwrap(requests)),
  ) catch tasks.StopReport(report) {
    return @report("{name}: {report}")
  }

  if found != expected { return @report("{name}: wrong answer") }
  Console.print("{name} took {(Clock.monotonic() - started).ms()} ms")
}

fn Checks.report(edit self, problem: Str) {
  Console.print("FAILED {problem}")
  @failed += 1
}

fn Checks.expect_text(edit self, name: Str, take nodes: List<Node<Tag>>, expected: Str) {
  if View<Tag>.new(nodes, display_of).text() != expected { @report("{name}: wrong text") }
}

// The calls other than `unwrap`, on one word at the depth that README.md gives.
fn Checks.edit_deepest_word(edit self, tag: Tag) {
  levels = times(deepest, [tag])
  view = View<Tag>.new(parse(nested(levels, "abc")), display_of)
  range = Range { start: 1, end: 2 }
  if not (view.origins(range) is [origin]
      and origin.path.size == deepest + 1
      and origin.offset == 1) {
    @report("origins in {tag.name}: wrong answer")
  }

  @expect_text("replace in {tag.name}", view.replace([Replacement { range, text: "x" }]), "axc")
  @expect_text("wrap in {tag.name}", view.wrap([Wrapping { range, tag: Tag.mark }]), "abc")
  insertion = Edit<Tag> { target: :point(1, :left), content: [:text("x")] }
  @expect_text("apply in {tag.name}", view.apply([insertion]), "axbc")
}

fn Checks.unwrap_around_blocks(edit self) {
  for count in [2, 500, 2000] {
    marks = times(count, [:mark])
    @unwrap(
      "{count} quotes",
      nested(times(count, [:mark, :p]), "abc"),
      [off(:mark, 1, 2)],
      nested(times(count, [:p]), "{nested(marks, "a")}b{nested(marks, "c")}"),
    )
  }

  marks = times(100, [:mark])
  blocks = times(1500, [:p])
  @unwrap(
    "100 marks around 1,500 blocks",
    nested(marks + blocks, "abc"),
    [off(:mark, 1, 2)],
    nested(blocks, "{nested(marks, "a")}b{nested(marks, "c")}"),
  )
}

// The marks come off whole, so they mustn't take memory for each cut in the `b`.
fn Checks.unwrap_two_tags(edit self) {
  count = 200_000
  @unwrap(
    "one b around 2,000 marks",
    nested([Tag.b] + times(2000, [:mark]), "ab".repeat(count)),
    List.filled_by(count, at => off(:b, at * 2, at * 2 + 1)) + [off(:mark, 0, count * 2)],
    "a<b>b</b>".repeat(count),
  )
}

fn Checks.cut_around_levels_that_come_off(edit self) {
  @unwrap(
    "one mark around 60,000 bs",
    nested([Tag.mark] + times(60_000, [:b]), "abc"),
    [off(:mark, 1, 2), off(:b, 0, 3)],
    "<mark>a</mark>b<mark>c</mark>",
  )
}

// A mark moves down through the blocks, and is then cut in each of the elements there.
fn Checks.unwrap_many_under_blocks(edit self) {
  count = 200_000
  blocks = times(2000, [:p])
  @unwrap(
    "200,000 cuts under 2,000 blocks",
    nested([Tag.mark] + blocks, "<b>ab</b>".repeat(count)),
    List.filled_by(count, at => off(:mark, at * 2, at * 2 + 1)),
    nested(blocks, "<b>a</b><mark><b>b</b></mark>".repeat(count)),
  )
}

// Each level has a letter, and then the next level.
fn Checks.unwrap_text_on_every_level(edit self) {
  depth = 50_000
  markup = "<b>a".repeat(depth) + "</b>".repeat(depth)
  last = nested(times(depth, [:b]), "a")
  @unwrap("every level", markup, [off(:b, 0, depth)], "a".repeat(depth))
  @unwrap("part of every level", markup, [off(:b, 0, depth - 1)], "a".repeat(depth - 1) + last)
  @unwrap(
    "through every level",
    nested([:mark], markup),
    [off(:mark, 0, depth - 1)],
    "<b>a".repeat(depth - 1) + "</b>".repeat(depth - 1) + nested([:mark], last),
  )
}

// Each pair of tags, taking turns or one after the other, down to the depth that README.md gives.
fn Checks.unwrap_every_nesting(edit self) {
  blocks = times(deepest, [:p])
  @unwrap(
    "blocks around a mark",
    nested(blocks, "<mark>abc</mark>"),
    [off(:mark, 1, 2)],
    nested(blocks, "<mark>a</mark>b<mark>c</mark>"),
  )

  half = deepest / 2
  for outer in Tag.all {
    for inner in Tag.all {
      name = "{outer.name} and {inner.name}"
      @cut_through("{name} in turn", times(half, [outer, inner]))
      if outer != inner {
        @cut_through(name, times(half, [outer]) + times(half, [inner]))
      }
    }
  }
}

// A mark that's around all the levels comes off the middle letter, so each is split or gone into.
fn Checks.cut_through(edit self, name: Str, inner: [Tag]) {
  levels = [Tag.mark] + inner
  for other in [off(:mark, 1, 2), off(:b, 1, 2), off(:b, 0, 3)] {
    requests = [off(:mark, 1, 2), other]
    letters = List.filled_by(3, at => {
      lost = requests.filter(each => each.range.start <= at < each.range.end).map(each => each.tag)
      nested(levels.filter(tag => tag is not :p and not lost.has(tag)), "abc"[at..at + 1])
    })

    @unwrap(
      "{name}, with {other.tag.name} off from {other.range.start}",
      nested(levels, "abc"),
      requests,
      nested(levels.filter(tag => tag is :p), letters.join("")),
    )
  }
}

// Levels that come off, or nearly do, mustn't take memory for each cut that another tag makes.
fn Checks.unwrap_every_small_answer(edit self) {
  marks = times(2000, [:mark])
  for levels in [[Tag.b] + marks, marks + [Tag.b]] {
    for blocks in [List<Tag>(), [Tag.p]] {
      for keeps_last in [false, true] { @clear_pairs(levels, blocks, keeps_last) }
    }
  }
}

// Takes `b` off each "a", and `mark` off each "ab", unless the very last letter is to keep it.
fn Checks.clear_pairs(edit self, levels: [Tag], blocks: [Tag], keeps_last: Bool) {
  count = 20_000
  var requests = List<Wrapping<Tag>>()
  for at in 0..count {
    start = at * (2 + blocks.size)
    requests.push(off(:b, start, start + 1))
    requests.push(
      off(:mark, start, if keeps_last and at == count - 1 { start + 1 } else { start + 2 })
    )
  }

  pair = nested(blocks, "a<b>b</b>")
  last = if keeps_last { nested(blocks, "a{nested(levels, "b")}") } else { copy pair }
  @unwrap(
    "pairs in {blocks.size} blocks, {levels[0].name} outermost, last kept: {keeps_last}",
    nested(levels, nested(blocks, "ab").repeat(count)),
    requests,
    pair.repeat(count - 1) + last,
  )
}

fn main() -> u8 {
  var checks = Checks {}
  checks.edit_deepest_word(:b)
  checks.edit_deepest_word(:p)
  checks.unwrap_around_blocks()
  checks.unwrap_two_tags()
  checks.cut_around_levels_that_come_off()
  checks.unwrap_many_under_blocks()
  checks.unwrap_text_on_every_level()
  checks.unwrap_every_nesting()
  checks.unwrap_every_small_answer()
  if checks.failed == 0 { 0 } else { 1 }
}
