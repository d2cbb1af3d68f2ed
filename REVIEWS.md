# Reviews

## 2027-01-08, at 293ab76

### What was tried
All of it ran in programs that import the package.
- 235,000 calls on 40,000 random documents, against a new model in another language. They had every
  display, odd whitespace, NULs, multibyte text, empty nodes, blocks in inline elements, and many edits at
  one point. `replace` and `apply` were compared node for node, and the other calls character by
  character. No answer broke a rule.
- Refusals, the largest and smallest offsets, and an empty document. All were right.
- Releases with 19 types of tag, which held Maps, Sets, floats, optionals, nodes and functions. All passed.
  The failure that the last ticket's note reports, for a tag that holds a function, didn't appear.
- Wide and deep documents, ranges that repeat or cross, and one call against the same work in two.

### Bugs
All three are in `unwrap`, and all need unusual input.

1. **Taking two tags off in one call can use all the memory, though the answer is small.**
   - Input: one `b`, around 2,000 nested `mark`s, around the text "ab" repeated n times. One call takes
     `mark` off 0 to 2n, and `b` off each "a".
   - Right answer: `a<b>b</b>`, n times. For n = 200,000, the ticket allows "seconds at most", and
     README.md gives 1.5 s under 2,000 levels. Its warning about splitting each level doesn't apply, since
     every `mark` comes off whole. Two calls, `mark` and then `b`, take 0.13 s and 128 MB in all.
   - What it did: at n = 200,000, it was killed at 24 GB, after 33 s. At n = 10,000, it gave the right
     tree in 19 s and 5 GB. With just 50 `mark`s and n = 200,000, it took 4 s and 2.6 GB.
2. **With a tag that has a wildcard, a second item can leave the first one's tag on.**
   - Input: `Tag { url: Text }` has its own `equals`, which is true if the URLs are the same or either is
     "*". That's a way to drop a link whatever its target. The document is `<x>a</x>b`, where `x` is the
     URL. One call takes "*" off 0 to 1, and "y" off 0 to 2.
   - Right answer: `ab`, as with the first item alone. "An element matches if its tag equals the one that
     I give", and README.md asked only for `==`.
   - What it did: the release passed, and the call returned `<x>a</x>b`, with no refusal. This `==` isn't
     transitive, so the owner may prefer to rule it out. README.md now says that the proofs leave it out.
3. **It panics at less than half the depth that README.md gives.**
   - Input: one `mark`, around 70,000 nested `b`s, around "abc". Take `mark` off 1 to 2, and `b` off 0 to 3.
   - Right answer: `<mark>a</mark>b<mark>c</mark>`. README.md says that calls don't panic within its
     sizes, which include 150,000 levels.
   - What it did: a native release ended with "stopped: Depth". 60,000 levels work. With only `mark`
     taken off, it panics at 150,000 `b`s, or at 100,000 blocks. The other calls handle 150,000.

### For the owner to decide
README.md or NOTES.md names each of these gaps. They were tried, and could hurt a user.
- **Clearing part of a highlight splits the link inside it.** `<mark><a>xyz</a></mark>`, with `mark` off
  "y", gives three `a` elements, each with the link's id.
- **Text outside the range can change its look.** `<red><blue><p>xy</p></blue></red>`, with `red` off "y",
  gives `<blue><p><red>x</red>y</p></blue>`. Where the innermost color wins, "x" turns from blue to red.
- **Hidden content beside a range loses the tag too.** `<a>x<note>n</note></a>`, with `a` off "x", gives
  `x<note>n</note>`, and `<a> x </a>` gives ` x `.
- **Replacing a stand-in deletes its children,** such as a caption that no search could have seen.
- **Different tags that overlap are slow at smaller sizes than README.md's example suggests.** On 8,000
  bytes, wrapping the 4,000 ranges i to 4,000 + i, each with its own tag, takes 0.3 s and over 1 GB.
  Unwrapping that same list takes 92 s, or 1.3 s if they share a tag.
- **`wrap` can return a tree that's too deep to view.** After a million copies of one range, `View.new`
  panics on the result.

README.md doesn't say that `refusal_to_replace` is slower for a longer range. Asking about 200,000 ranges,
each over at least half of a block of 200,000 double-spaced words, took 47 s.

## 2027-01-08, at 6f39f3f

The code hasn't changed since the review above, so its three bugs are still open.

### What was tried
All of it ran in programs that import the package.
- The shape of the trees from `wrap` and `unwrap`, on 260,000 random documents: needless splits, shared
  wrappers, nodes that can't be seen, and blocks that keep a tag. Also merging and reordering ranges, leaving
  out those that lack the tag, unwrapping twice, and unwrapping what was wrapped. No answer broke a rule.
- Each call's time on 12 kinds of large content, such as line breaks, images, whitespace and empty blocks,
  both flat and under 500 levels of 8 kinds.
- JavaScript and Wasm releases, a view that several tasks use at once, two types of tag in one program, a
  `display_of` that recurses, and an importer with `must only panic explicitly`. All released and ran.

### Bugs
Both are in `unwrap`, and both need many nested elements with the tag that's taken off.

1. **One range in a small document panics, if matching elements are nested around nested blocks.**
   - Input: `<mark><p>`, nested n times, around "abc". Take `mark` off 1 to 2. A mail thread whose every
     quote is in the same `font` has this shape.
   - Right answer: the n blocks, around "a" in n `mark`s, a bare "b", and "c" in n `mark`s. That's just
     3n + 3 nodes. README.md says that calls don't panic within its sizes, which include 150,000 levels, and
     that splitting 2,000 levels in 2,000 places takes 4 s.
   - What it did: it ended with "stopped: Depth", at **n = 40 in a Wasm release, n = 100 in a JavaScript
     one, and n = 600 in a native one**. Below that it's slow: natively, n = 250 takes 0.3 s, and n = 500
     takes 4 s. 100 `mark`s around 1,500 nested blocks panic too.
   - On the same document, `wrap`, `replace`, `apply` and taking `mark` off all of it handle n = 750 in
     Wasm and 2,000 in JavaScript. Natively they take 0.02 s at n = 20,000. The last review's bug 3 needs
     70,000 levels, and a cure for that may not cure this.
2. **Clearing a tag block by block takes over 20 times as long as README.md says.** This one is minor.
   - Input: 2,000 nested `mark`s, around 200,000 copies of `<p>ab</p>`. Take `mark` off each paragraph's
     text, with one range for each.
   - Right answer: the bare paragraphs, in "seconds at most", as the ticket says. README.md gives 1.5 s for
     200,000 ranges under 2,000 inline levels, and nothing is split here. One range over the whole text
     gives the same tree in 0.06 s.
   - What it did: it gave the right tree in 34 s, or 38 s if each range takes in its newline, so that they
     all touch. Under 50 `mark`s it took 1 s.

### For the owner to decide
These follow README.md and NOTES.md, but could hurt a user, and aren't in the list above.
- **Unwrapping can put an inline element where HTML allows none.** `<a><table><tr><td>x</td><td>y</td>…`,
  with `a` off "y", puts the `a` between the `tr` and the first `td`. The same goes for a `ul` and its `li`.
- **A "whole character" is a code point, which README.md doesn't say.** If the accent in "café" is a
  combining one, replacing the match for "cafe" with "bar" isn't refused, and puts the accent on the "r".
  Wrapping can likewise cut a joined emoji in two.
- **Deleting a link's text can leave a link that no range reaches.** `<p><a> y </a></p>`, with "y" deleted,
  keeps the `a` around two unseen spaces, and `unwrap` can't take that off. Without the spaces, the `a` goes.
