# Notes

## Open questions
None.

## Rules that must always hold
1. The text is what a reader sees: spaces are collapsed, blocks are apart, and images have stand-ins.
2. Each character of the text leads back to the node that it came from.
3. Characters outside the given ranges keep their text and their enclosing elements. The two exceptions
   can't be seen. Collapsed whitespace is removed if an insertion would bring it into view, and what
   can't be seen may lose an inline element that's taken off beside it, split or moved.
4. Wrapping and unwrapping never change the visible text.
5. A replacement's text, or an edit's content, arrives whole and once, inside just the elements that
   enclosed its range's first character or its point's neighbor.
6. No edit adds, splits, merges or loses a block of the text, so a replacement that crosses a block
   boundary is refused.
7. Inserting words that have no whitespace gives exactly the old text, with each word at its point.
8. No visible character in a range that's unwrapped is left inside an element with that tag, and each
   visible character's remaining inline elements nest in the same order as before.
9. Unwrapping never puts an element between two nested blocks unless it was already between them.
10. Unwrapping doesn't panic within the sizes that README.md gives.

## Other rules

### Replacing and inserting
- New text goes into the tree as it's given, so a later view collapses its whitespace like any other.
- A text node or an inline element that an edit empties is removed. One that was already empty stays,
  and so does an emptied block. Splitting a text node leaves no empty halves.
- An element with an empty stand-in is hidden, so a replacement never removes it.
- If a point's neighbor is a space or a line break, the whitespace that collapsed into it on the point's
  side is removed, even if the content can't be seen. An insertion removes no other whitespace.
- Whitespace between two line breaks collapses into the first. Beside a block's edge or an end of the
  document, it collapses into nothing.
- If a point's neighbor is replaced, the content still goes where that stood, in its elements.
- At one offset, the order is: the range that ends there, points that use the left, points that use the
  right, the range that starts there. That's the side used, not the side asked for. Ties go as listed.

### Refusals
- Of two ranges that overlap, the bad one is the one that starts later, or else is listed later. A point
  overlaps a range if it's strictly inside it.
- Within one edit, a bad range or point is named before bad content.
- A point with no content is refused as any other would be.

### Wrapping
- A range that enters or leaves an element gets a wrapper on each side of its edge, and one that's just
  an element's text is wrapped inside that element.
- A node that can't be seen doesn't cut its neighbors' wrapper in two.
- Wrapping or unwrapping just the newline between two blocks changes nothing. But for the order of
  wrappers, that newline counts as part of its range.
- The order of wrappers comes before having few of them, so a wrapper goes inside an element that it
  covers if it has to nest in one that's there. In `a<b>bc</b>d`, "bcd" gets one wrapper by itself, but
  three if "ab" is wrapped in the same call.

### Unwrapping
- Ranges with the same tag act as one where they overlap or touch, and their order doesn't matter.
- A node is split only if it has visible characters that lose a tag and others that keep it, or if it has
  a block that it can't hold. Each part has something visible, and neighbors share one copy of an element.
- Where an element first stood, it still holds the blocks whose visible characters all keep it, unless an
  element around it moves into them.
- A block that can't be seen, such as a rule or an empty cell, cuts an element that has moved in two,
  along with those inside it.
- Where an element is split, what can't be seen stays in it if it's beside a sibling that does. Otherwise
  it counts as part of the range. Where several elements change at once, the innermost decides.
