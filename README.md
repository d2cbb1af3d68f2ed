# plaintext

This Stet package lets you find a phrase in a marked-up document, and replace or wrap each match, even
if the phrase is scattered across bold, link and plain nodes. It gives your tree a view of the plain text
that a reader sees. You search that text however you like, and hand back the ranges that you found. The
package edits the nodes that they came from, and returns a new tree. It can also insert markup, and take
a tag off again.

## Replacing or wrapping each match

In your own project, which `stet new FOLDER tool empty` creates, run `stet add DIR markup/plaintext`,
where DIR is this folder. The package uses no ports. Save this program as src/main.stet, and run it with
`stet run src/main.stet`. It prints what the comments on its print lines say.

```stet
import markup/plaintext { Display, Node, Range, Replacement, View, Wrapping }

// Tags are your own type. The package only asks how each one is displayed.
type Tag = p | b | mark

fn display_of(tag: Tag) -> Display { if tag is :p { :block } else { :inline } }

fn main() {
  // <p>A <b>big br</b>own   fox met a brown fox.</p>
  document: List<Node<Tag>> = [
    :element(:p, [:text("A "), :element(:b, [:text("big br")]), :text("own   fox met a brown fox.")]),
  ]

  view = View<Tag>.new(document, display_of)
  Console.print(view.text())  // A big brown fox met a brown fox.

  matches = find_all(view.text(), "brown fox")
  replaced = view.replace(matches.map(range => Replacement { range, text: "cat" }))
  Console.print(show(replaced))  // <p>A <b>big cat</b> met a cat.</p>

  wrapped = view.wrap(matches.map(range => Wrapping { range, tag: Tag.mark }))
  Console.print(show(wrapped))  // <p>A <b>big <mark>br</mark></b><mark>own   fox</mark> met a <mark>brown fox</mark>.</p>
}

// Any search will do, as long as it gives byte offsets.
fn find_all(text: Str, phrase: Str) -> List<Range> {
  require not phrase.is_empty()

  var ranges = List<Range>(), searched = 0
  while text[searched..].find_bytes(phrase) is some(skipped) {
    start = searched + skipped
    searched = start + phrase.size
    ranges.push(Range { start, end: searched })
  }

  ranges
}

// This is only for looking at a tree. The demo writes HTML, with its text escaped.
fn show(nodes: [Node<Tag>]) -> Text {
  nodes.map(node => match node {
    :text(text) => text
    :element(tag, children) => "<{tag.name}>{show(children)}</{tag.name}>"
  }).join("")
}
```

A replacement takes the formatting at its first character, which is why the first "cat" is bold. One
that crosses from one block into another is refused. [demo/main.stet](demo/main.stet) is a longer
program to start from, which passes over such matches and prints HTML.

## Calls

| Call | What it returns |
|-|-|
| `View<Tag>.new(nodes, display_of)` | A view, which never changes. To edit a result further, make a view of that. |
| `text()`, `nodes` | The visible text, and the document. |
| `origins(range)` | The nodes that a range came from, as paths and offsets. |
| `tags_along(path)` | The tags on the way to a node, such as to pass over a match that's already in a link. |
| `replace(replacements)` | The document with the ranges replaced. They can't overlap or cross blocks. |
| `wrap(wrappings)` | The document with the ranges in inline elements. They may overlap and cross blocks. |
| `unwrap(wrappings)` | The document with each tag taken off its range. It refuses just what `wrap` does. |
| `apply(edits)` | The document with nodes put in place of ranges, or at points. |
| `refusal_to_replace(range)`, `refusal_to_wrap(wrapping)`, `refusal_to_apply(edit)` | Why that one would be refused, or none. |

A range counts bytes of the view's text, and leaves out its end. It has to have one or more whole
characters, and only `origins` lets it split a stand-in. Ranges may come in any order. If one can't be
used, the whole call fails with a `Refusal { range, reason }`.

**A character is a code point.** Keeping an accent with its letter, or a joined emoji whole, is up to
your search. If "café" has a combining accent, replacing "cafe" with "bar" puts the accent on the "r".

**Replacing a stand-in deletes its children,** such as an image's caption, though no search could have
seen them. The same goes for a line break.

**Deleting a link's text can leave the link** around whitespace that can't be seen. Deleting "y" from
`<p><a> y </a></p>` gives `<p><a>  </a></p>`, whose text is empty, so no range can reach that link.

Don't make a view inside `display_of`, since Stet can't then release your program. If a stand-in needs
a view's text, work that out first and keep it in the tag.

## Putting in markup

Each edit has content, which is a list of nodes, and a target: `:range(range)` or `:point(offset, side)`.
They all refer to the view's text, so one edit doesn't move the next.

```stet
import markup/plaintext { Display, Edit, Node, Range, View }

type Tag = p | b | sup | br | img

fn display_of(tag: Tag) -> Display {
  match tag {
    :p => :block
    :b | :sup => :inline
    :br => :line_break
    :img => :stand_in("[pic]")
  }
}

fn main() {
  // <p>Write to ADDRESS by <b>May</b> :)</p>
  document: List<Node<Tag>> = [
    :element(:p, [:text("Write to ADDRESS by "), :element(:b, [:text("May")]), :text(" :)")]),
  ]

  view = View<Tag>.new(document, display_of)
  address: List<Node<Tag>> = [:text("1 Elm St"), :element(:br, []), :text("Leeds")]
  footnote: List<Node<Tag>> = [:element(:sup, [:text("1")])]
  edited = view.apply([
    Edit { target: :range(find(view, "ADDRESS")), content: address },
    Edit { target: :range(find(view, ":)")), content: [:element(:img, [])] },
    // With :left, the mark would go beside the "y", and be bold.
    Edit { target: :point(find(view, "May").end, :right), content: footnote },
  ])

  Console.print(show(edited))  // <p>Write to 1 Elm St<br>Leeds by <b>May</b><sup>1</sup> <img></p>
}

fn find(view: View<Tag>, phrase: Str) -> Range {
  start = view.text().find_bytes(phrase) else panic("the phrase is in the text")
  Range { start, end: start + phrase.size }
}

fn show(nodes: [Node<Tag>]) -> Text {
  nodes.map(node => match node {
    :text(text) => text
    :element(tag, []) => "<{tag.name}>"
    :element(tag, children) => "<{tag.name}>{show(children)}</{tag.name}>"
  }).join("")
}
```

- **Content** arrives exactly as it's given, and isn't joined to the text beside it. If it has a block
  or a preformatted element, it's refused as `:block_in_content`.
- **A range** is removed or refused just as by `replace`. Its content goes where its first character
  stood, inside the same elements.
- **A point** is a byte offset, from 0 to the text's size. Its side picks its neighbor: the character,
  line break or stand-in just before it (`:left`) or just after it (`:right`). The content goes directly
  beside that, inside the same elements. If that side has an end of the text or the newline between
  blocks, the other side is used. Collapsed whitespace that the content would bring into view is removed.
- A point may be at either end of a replaced range, but not inside one, a character or a stand-in. A
  refusal gives a point as the empty range there.
- **An empty block can't be filled,** since it has nothing to be a neighbor. If the whole text is
  empty, point 0 is refused as `:empty`.

## Taking a tag off

`unwrap` takes the same list as `wrap`, and needs tags that can be compared with `==`. An element matches
if its tag equals yours, at any level, whether or not it came from wrapping. An equality with a wildcard
or a tolerance isn't supported.

```stet
import markup/plaintext { Display, Node, Range, View, Wrapping }

type Tag = p | b | mark

fn display_of(tag: Tag) -> Display { if tag is :p { :block } else { :inline } }

fn main() {
  // <p><mark>one <b>two</b> three</mark></p>
  document: List<Node<Tag>> = [
    :element(:p, [:element(:mark, [:text("one "), :element(:b, [:text("two")]), :text(" three")])]),
  ]

  view = View<Tag>.new(document, display_of)
  cleared = view.unwrap([Wrapping { range: Range { start: 0, end: 13 }, tag: Tag.mark }])
  Console.print(show(cleared))  // <p>one <b>two</b> three</p>

  parted = view.unwrap([Wrapping { range: Range { start: 4, end: 7 }, tag: Tag.mark }])
  Console.print(show(parted))  // <p><mark>one </mark><b>two</b><mark> three</mark></p>
}

fn show(nodes: [Node<Tag>]) -> Text {
  nodes.map(node => match node {
    :text(text) => text
    :element(tag, children) => "<{tag.name}>{show(children)}</{tag.name}>"
  }).join("")
}
```

- An element that's taken off leaves its children in its place, and text nodes aren't joined. One with
  nothing visible in it stays. A range that doesn't have the tag changes nothing.
- **An element that's only partly in your range is split,** so that the rest keeps its tag. So is an
  inline element inside it that the range's edge falls in. Each part has the whole tag, with any id.
- A block is never split. If it partly keeps a tag that was around it, the tag goes inside it:
  `<a><p>xy</p></a>`, with `a` off "y", gives `<p><a>x</a>y</p>`.
- **An element that has moved inside a block holds no block there,** so tables and lists stay valid. It
  goes on down, around the inline content that keeps it: `<a><ul><li>x</li><li>y</li></ul></a>` gives
  `<ul><li><a>x</a></li><li>y</li></ul>`.
- The inline elements between it and the block move in too, in their old order, and those around it stay.
  `<red><blue><p>xy</p></blue></red>`, with `red` off "y", gives
  `<p><red><blue>x</blue></red><blue>y</blue></p>`.
- What can't be seen, such as collapsed whitespace or a hidden element, may lose an inline element that's
  taken off beside it, split or moved.

## The text

| Display | In the text |
|-|-|
| `:inline` | Its children. |
| `:block` | Its children, with one newline between them and any text before or after. |
| `:preformatted` | The same, but its whitespace isn't collapsed. |
| `:line_break` | A newline, which isn't a block boundary. |
| `:stand_in(text)` | Exactly that text, such as an image's description or `"\u{fffc}"`. |
| `:hidden` | Nothing. |

The last three are kept or replaced whole, and their children are never looked at.

A run of spaces, tabs, newlines, carriage returns and form feeds becomes one space, even across
elements. It's dropped beside a block's edge or a line break, and at each end of the document.
[NOTES.md](NOTES.md) has the finer rules.

## What's proved

These hold for every call that returns, so they don't rule out running out of stack or memory. They're
proved for a tag type that can have any display (proved.stet).
- The view's text follows the rules above, as src/proofs/terms/reading.stet defines them.
- `origins` covers each byte of its range once and in order, apart from the newlines between blocks.
  An origin's path and offset lead to that byte in a text node, or to whitespace if it's a space. With no
  offset, the path leads to a line break or a stand-in. Editing that byte changes that same place.
- Wrapping never changes the visible text, and every visible character keeps its enclosing elements.
  What can't be seen keeps its elements too, but the proof leaves out those with a wrapper's tag.
- Each visible character gets one wrapper for each range that it's in, and no other. The range that
  starts first is outermost, then the longer one, then the one that's listed first.
- Unwrapping never changes the visible text. All text, blocks, line breaks, stand-ins and hidden elements
  are kept, in order and in the same blocks, and no block is split.
- After unwrapping, no visible character in a range is inside an element with that range's tag. Each
  visible character keeps all its other elements, and gains none. Its inline elements nest in the same
  order as before. So do all its elements, unless one of them is an inline element around a block.
- Unwrapping never puts an element between two nested blocks: no tag is there more often than it was.
- `replace` and `apply` remove the visible characters in their ranges. Every other visible character
  stays in the tree, inside the same elements. Every block and hidden element is kept, unless it's inside
  a stand-in or a line break that's replaced. No block of the text is added, split or merged.
- A replacement's text is inside just the elements that enclosed its range's first character.
- `apply` puts in each edit's content once, inside just the elements that enclosed its range's first
  character, or its point's neighbor, and on the point's side of that neighbor. That covers all of the
  content's characters, line breaks, stand-ins and hidden elements, and its own elements around them.
- A replacement is refused if a block begins or ends between its first character and its last.
- Every call refuses a range that's empty, is outside the text or splits a character, and all but
  `origins` refuse one that splits a stand-in. `replace` and `apply` also refuse ranges that overlap or
  have a newline between blocks, and `wrap` and `unwrap` a tag that isn't inline. `apply` refuses the
  points and content that are ruled out above. Nothing else is refused.
- A refusal names the first range that's at fault. For `wrap` and `unwrap`, that's the first in the
  list. For `replace` and `apply`, it's the one that starts first, then the one that's listed first, and
  the reason is `:overlaps` only when nothing else is wrong with it.

`View.new`, `origins`, `replace`, `wrap`, `unwrap` and `apply` are also proved to end, if `display_of` does.

The proofs leave out three things.
- **How the text reads after `replace` or `apply`.** The new tree is proved, and its text is only tested.
  A space that stays in the tree may collapse: deleting "b" from "a b c" reads "a c".
- **Tags with a loose `==`.** Which tags `unwrap` leaves, and their order, is proved only if tags that equal
  each other match the same elements. With a wildcard or a tolerance, a tag may be left on.
- **Exactly which bytes of the text belong to a stand-in, a line break or a newline between blocks.** The
  rules about ranges rely on the view's own record of that. It's only tested that a stand-in doesn't
  take in the space before it, say.

## What's only tested

These are tested by examples, and most also against a plain model on 3,000 random documents.
- A collapsed space comes from the first of its whitespace characters, and the text of a stand-in or a
  line break is that of the very element that its origin leads to.
- Collapsed whitespace is replaced along with its space or line break, and is otherwise kept.
- Which empty nodes a replacement removes, and that it neither splits nor joins nodes. The proofs see
  what encloses each character, but not where one node ends and the next begins.
- Wrappers never hold a block or split an element, neighbors share one, and what can't be seen gets
  none of its own. Whether one goes inside or around an element that it covers has only examples.
- Wrapping splits text only where a wrapper begins or ends, joins none, and keeps empty nodes.
- Unwrapping splits a node only where it has to, joins none, and keeps empty nodes and elements with
  nothing visible.
- Which blocks an element stays around and which it moves into, and which inline elements are left
  around what can't be seen.
- Inserting words that have no whitespace gives exactly the old text, with each word at its point.
- Which whitespace an insertion removes, and the order of content at one offset.
- `apply` keeps content's empty nodes, splits text only where content goes in, and splits no element.
  With no content, a range gives the tree that `replace` does, and a point changes nothing.
- Which reason a refusal gives. On 200 of the documents, each call is tried with every range and point
  in or just outside the text.
- The answers of `tags_along`.
- Calls don't panic, within the sizes below.
- A program that imports the package can be released, even if its `display_of` might panic. One that
  unwraps may fail to, if its type of tag holds both itself and a Set.

That the spans to remove are in order in the tree is checked on every call, and for `replace`, so is
that they don't overlap.

## Size

The package sets no limits. If documents or ranges come from outside, limit these five things yourself.
- **Limit the depth of a document.** In a native program, each call handles 150,000 levels, and runs out
  of stack and panics at about 200,000. For `unwrap`, that's any mix of blocks and inline elements, if the
  answer fits in memory. Calls handle fewer levels if a tag takes hundreds of bytes in place. In
  JavaScript or Wasm under Node, the limit is about 1,800 levels, or 1,000 in a development build of Wasm.
  Each origin has its whole path, so `origins` takes 2 GB for text on each of 20,000 levels.
- **Limit how many ranges overlap in `wrap`.** Its time and memory grow with that number, times the
  number of nodes and ends of ranges that they cover. 10,000 ranges take 0.8 GB if each is inside the
  last, and 3 GB and 5 s if each crosses all the others. 1,000 over the same 200,000 nodes take 1.6 GB.
  Each overlap also adds a level, so `wrap` can return a tree that's too deep to view, as it does for a
  million copies of one range.
- **Limit how many different tags `unwrap` takes off in one place.** Each inline element is compared with
  every different tag whose range reaches it. 200,000 ranges over 200,000 elements take 0.4 s if they
  share 100 tags, but 20,000 different tags over the same 20,000 elements take 3 s. Unwrapping what
  `wrap` made of ranges that all cross, each with its own tag, takes 10 s for 1,500 of them and nearly
  3 minutes for 4,000.
- **Limit the ranges that you unwrap inside many inline levels.** The time can grow with the number of
  ranges times the levels around them. `unwrap` needs memory for the document and the answer, and the
  answer can be far larger, since each level that's split or moved gets a copy for each piece or block
  that keeps it. Under 2,000 levels, 200,000 ranges with a small answer take up to 2 s and 140 MB, or 7 s
  if every level comes off all but the last character. Splitting all of those levels in 2,000 places, or
  moving them into 2,000 paragraphs, makes 4 million elements, in up to 1.5 s and 260 MB.
- **Limit how many long ranges you ask about.** `refusal_to_replace` is slower for a longer range.
  50,000 long ones in one block of double-spaced words take about 3 s.

Otherwise, large documents are fast. On 9 MB of text in a million nodes, with 200,000 ranges, each call
takes about half a second or less. So does `apply` with 200,000 points as well. Unwrapping one word
through 150,000 levels takes 0.2 s.

## Working on the package

plaintext.stet has the calls, and the claims that each makes. The code that runs is directly in src/:
layout.stet makes the text, editing.stet serves `replace` and `apply`, and wrapping.stet and
unwrapping.stet serve the other two. src/proofs/ has the lemmas, and src/proofs/terms/ defines the terms
that claims use.

In tests/, a call's examples are in a file such as wrap.tests, and its random tests are in
wrap_random.tests. The scripts in test/ try large and deep documents, an importer's release, and the
examples on this page. Run `stet prove --thorough`, and then `stet test --thorough --scripts`.
