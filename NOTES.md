# Notes

## Open questions
- **Is a line break a block boundary?** Here it isn't, so a replacement may cross one, and removes it.
- **May a range be empty?** Here it's refused, since it has no first character to take formatting
  from. To insert text, replace a neighboring character with itself and the new text.
- **Does a space outside a range have to stay visible?** Here it only has to stay in the tree.
  Deleting "b" from "a b c" leaves both spaces in the node, and a new view collapses them to "a c".

## Rules that must always hold
1. The text is what a reader sees: spaces are collapsed, blocks are apart, and images have stand-ins.
2. Each character of the text leads back to the node that it came from.
3. Characters outside my ranges keep their text and their enclosing elements.
4. Wrapping never changes the visible text.
5. A replacement takes the formatting at its first character.
6. A replacement that crosses a block boundary is refused, so my blocks are never merged or lost.
