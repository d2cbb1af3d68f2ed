# Notes

## Open questions
None.

## Rules that must always hold
1. The text is what a reader sees: spaces are collapsed, blocks are apart, and images have stand-ins.
2. Each character of the text leads back to the node that it came from.
3. Characters outside my ranges keep their text and their enclosing elements. The two exceptions can't
   be seen. Collapsed whitespace is removed if an insertion would bring it into view, and what can't be
   seen may lose an inline element that's taken off beside it, split or moved.
4. Wrapping and unwrapping never change the visible text.
5. A replacement takes the formatting at its first character.
6. A replacement that crosses a block boundary is refused, so my blocks are never merged or lost.
7. Inserting words that have no whitespace gives exactly the old text, with each word at its point.
8. Content arrives whole and once, inside just the elements that enclosed its range's first character
   or its point's neighbor.
9. No edit adds, splits, merges or loses a block of the text.
10. No visible character in a range that's unwrapped is left inside an element with that tag.
11. After unwrapping, each visible character's remaining inline elements nest in the same order as before.
12. Unwrapping never puts an element between two nested blocks unless it was already between them.
13. Unwrapping doesn't panic within the sizes that README.md gives.

## Other rules
- A line break isn't a block boundary, so a replacement may cross one, and removes it.
- An empty range is refused, since it has no first character to take formatting from. Insert at a point.
- A space outside a range has to stay in the tree, but needn't stay visible. Deleting "b" from "a b c"
  leaves both spaces in the node, and a new view collapses them to "a c".
- There's no limit on depth, or on how many ranges overlap.
- A collapsed space comes from its first whitespace character, and has that one's formatting.
- Replacing a space or a line break also removes the whitespace that collapsed into it.
- New text goes into the tree as it's given, so a later view collapses its whitespace like any other.
- A text node or an inline element that a replacement empties is removed. One that was already empty
  stays, and so does an emptied block.
- Replacing a stand-in or a line break removes its element, with its children, even if they're blocks.
- An element with an empty stand-in is hidden, so a replacement never removes it.
- Wrapping splits only text, at a wrapper's edge. A range that enters or leaves an element gets a
  wrapper on each side of its edge, and one that's just an element's text is wrapped inside that element.
- A node that can't be seen gets no wrapper of its own, and doesn't cut its neighbors' one in two.
  Wrapping just the newline between two blocks adds nothing.
- Where wrappers nest, the range that starts first is outermost, then the longer one, then the one
  that's listed first. That holds at every character, so a wrapper goes inside an element that it
  covers if it has to nest in one that's there. A newline between blocks counts as part of its range.
- The order of wrappers comes before having few of them. In `a<b>bc</b>d`, "bcd" gets one wrapper by
  itself, but three if "ab" is wrapped in the same call.
- If several ranges are bad, `replace` names the one that starts first, and `wrap` and `unwrap` the one
  that's listed first. Of two that overlap, the bad one is the one that starts later, or else is listed
  later.

### Edits with content
- Content's nodes arrive exactly as given, even empty ones, and aren't joined to their neighbors. A text
  node is split only where content goes in, leaving no empty halves. No element is split.
- A range removes what replacing it does. With no content, it gives the tree that an empty text does.
- If a point's neighbor is a space or a line break, the whitespace that collapsed into it on the point's
  side is removed, even if the content can't be seen. A node that this empties goes too.
- An insertion removes no other whitespace. What's between two line breaks collapsed into the first, and
  what's beside a block's edge or an end of the document collapsed into nothing.
- A point with no content changes nothing, but is refused as any other would be.
- A point may be at either end of a replaced range, and overlaps it if it's strictly inside. If its
  neighbor is replaced, the content still goes where that stood, in its elements.
- At one offset, the order is: the range that ends there, points that use the left, points that use the
  right, the range that starts there. That's the side used, not the side asked for. Ties go as listed.
- Content with a block or a preformatted element is refused, at any depth. The children of hidden
  elements, stand-ins and line breaks aren't looked at.
- If several edits are bad, the refusal names the one that starts first, then the one that's listed
  first. Within one edit, a bad range or point comes first, then bad content, then an overlap.

### Unwrapping
- An element that's taken off leaves its children in its place, in order. Text nodes aren't joined.
- An element with nothing visible in it stays. Unwrapping just the newline between two blocks changes
  nothing.
- Ranges with the same tag act as one where they overlap or touch, and their order doesn't matter.
- A node is split only if it has visible characters that lose a tag and others that keep it, or if it has
  a block that it can't hold. Each part has something visible, and neighbors share one copy of an element.
- An element moves inside a block if only some of the block's visible characters keep it. Where it first
  stood, it still holds the blocks that wholly keep it, unless an element around it moves into them.
- A block that can't be seen, such as a rule or an empty cell, isn't held by an element that has moved
  either. It cuts that element in two, along with those inside it.
- Where an element is split, what can't be seen stays in it if it's beside a sibling that does. Otherwise
  it counts as part of the range. Where several elements change at once, the innermost decides.
