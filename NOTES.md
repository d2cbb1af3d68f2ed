# Notes

## Open questions
- **Is a line break a block boundary?** Here it isn't, so a replacement may cross one, and removes it.
- **May a range be empty?** Here it's refused, since it has no first character to take formatting
  from. To insert text, replace a neighboring letter with itself and the new text. That can't fill an
  empty block, and doing it to a stand-in or a line break would remove that element.
- **Does a space outside a range have to stay visible?** Here it only has to stay in the tree.
  Deleting "b" from "a b c" leaves both spaces in the node, and a new view collapses them to "a c".
- **Which comes first, the order of wrappers or having few of them?** Here it's the order. In
  `a<b>bc</b>d`, "bcd" gets one wrapper by itself, but three if "ab" is wrapped in the same call.
- **May a replacement remove a stand-in that holds blocks?** Here it may, since its children are never
  looked at. So replacing a figure's stand-in also removes its caption. It could be refused instead.
- **Should depth, or how many ranges overlap, have a limit?** Here neither does, so extreme input can
  use up the stack or the memory (README.md has the sizes). A limit would refuse it instead.

## Rules that must always hold
1. The text is what a reader sees: spaces are collapsed, blocks are apart, and images have stand-ins.
2. Each character of the text leads back to the node that it came from.
3. Characters outside my ranges keep their text and their enclosing elements.
4. Wrapping never changes the visible text.
5. A replacement takes the formatting at its first character.
6. A replacement that crosses a block boundary is refused, so my blocks are never merged or lost.

## Other rules
- A collapsed space comes from its first whitespace character, and has that one's formatting.
- Replacing a space or a line break also removes the whitespace that collapsed into it.
- New text goes into the tree as it's given, so a later view collapses its whitespace like any other.
- A text node or an inline element that a replacement empties is removed. One that was already empty
  stays, and so does an emptied block.
- Replacing a stand-in or a line break removes its element, with its children.
- An element with an empty stand-in is hidden, so a replacement never removes it.
- Wrapping splits only text, at a wrapper's edge. A range that enters or leaves an element gets a
  wrapper on each side of its edge, and one that's just an element's text is wrapped inside that element.
- A node that can't be seen gets no wrapper of its own, and doesn't cut its neighbors' one in two.
  Wrapping just the newline between two blocks adds nothing.
- Where wrappers nest, the range that starts first is outermost, then the longer one, then the one
  that's listed first. That holds at every character, so a wrapper goes inside an element that it
  covers if it has to nest in one that's there. A newline between blocks counts as part of its range.
- If several ranges are bad, `replace` names the one that starts first, and `wrap` the one that's
  listed first. Of two that overlap, the bad one is the one that starts later, or else is listed later.
