# Reviews

## 2027-01-08, at 293ab76

### What was tried
All of it ran in programs that import the package.
- 235,000 calls on 40,000 random documents, against a new model in another language. They had every
  display, odd whitespace, NULs, multibyte text, empty nodes, blocks in inline elements, and many edits at
  one point. `replace` and `apply` were compared node for node, and the other calls character by
  character. No answer broke a rule.
- Refusals, the largest and smallest offsets, and an empty document. All were right.
- Releases with 19 types of tag, which held Maps, Sets, floats, optionals, nodes and functions. All passed.
  The failure that the last ticket's note reports, for a tag that holds a function, didn't appear.
- Wide and deep documents, ranges that repeat or cross, and one call against the same work in two.

### Bugs
All three are in `unwrap`, and all need unusual input.

1. **Taking two tags off in one call can use all the memory, though the answer is small.**
   - Input: one `b`, around 2,000 nested `mark`s, around the text "ab" repeated n times. One call takes
     `mark` off 0 to 2n, and `b` off each "a".
   - Right answer: `a<b>b</b>`, n times. For n = 200,000, the ticket allows "seconds at most", and
     README.md gives 1.5 s under 2,000 levels. Its warning about splitting each level doesn't apply, since
     every `mark` comes off whole. Two calls, `mark` and then `b`, take 0.13 s and 128 MB in all.
   - What it did: at n = 200,000, it was killed at 24 GB, after 33 s. At n = 10,000, it gave the right
     tree in 19 s and 5 GB. With just 50 `mark`s and n = 200,000, it took 4 s and 2.6 GB.
2. **With a tag that has a wildcard, a second item can leave the first one's tag on.**
   - Input: `Tag { url: Text }` has its own `equals`, which is true if the URLs are the same or either is
     "*". That's a way to drop a link whatever its target. The document is `<x>a</x>b`, where `x` is the
     URL. One call takes "*" off 0 to 1, and "y" off 0 to 2.
   - Right answer: `ab`, as with the first item alone. "An element matches if its tag equals the one that
     I give", and README.md asked only for `==`.
   - What it did: the release passed, and the call returned `<x>a</x>b`, with no refusal. This `==` isn't
     transitive, so the owner may prefer to rule it out. README.md now says that the proofs leave it out.
3. **It panics at less than half the depth that README.md gives.**
   - Input: one `mark`, around 70,000 nested `b`s, around "abc". Take `mark` off 1 to 2, and `b` off 0 to 3.
   - Right answer: `<mark>a</mark>b<mark>c</mark>`. README.md says that calls don't panic within its
     sizes, which include 150,000 levels.
   - What it did: a native release ended with "stopped: Depth". 60,000 levels work. With only `mark`
     taken off, it panics at 150,000 `b`s, or at 100,000 blocks. The other calls handle 150,000.

### For the owner to decide
README.md or NOTES.md names each of these gaps. They were tried, and could hurt a user.
- **Clearing part of a highlight splits the link inside it.** `<mark><a>xyz</a></mark>`, with `mark` off
  "y", gives three `a` elements, each with the link's id.
- **Text outside the range can change its look.** `<red><blue><p>xy</p></blue></red>`, with `red` off "y",
  gives `<blue><p><red>x</red>y</p></blue>`. Where the innermost color wins, "x" turns from blue to red.
- **Hidden content beside a range loses the tag too.** `<a>x<note>n</note></a>`, with `a` off "x", gives
  `x<note>n</note>`, and `<a> x </a>` gives ` x `.
- **Replacing a stand-in deletes its children,** such as a caption that no search could have seen.
- **Different tags that overlap are slow at smaller sizes than README.md's example suggests.** On 8,000
  bytes, wrapping the 4,000 ranges i to 4,000 + i, each with its own tag, takes 0.3 s and over 1 GB.
  Unwrapping that same list takes 92 s, or 1.3 s if they share a tag.
- **`wrap` can return a tree that's too deep to view.** After a million copies of one range, `View.new`
  panics on the result.

README.md doesn't say that `refusal_to_replace` is slower for a longer range. Asking about 200,000 ranges,
each over at least half of a block of 200,000 double-spaced words, took 47 s.
