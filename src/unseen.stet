// Decides which side gets what can't be seen, where unwrapping changes the elements between one
// visible character and the next. The left is the copies that are open, and the right is those that
// the next character needs. There are two rules, and the first outranks the second.
//
// 1. A copy that has moved into a block holds no block, so it can't reach past an unseen one.
// 2. What can't be seen goes to the side that keeps the innermost of the elements that change.

import ./copies { Copies, Sides }
import ./lists { count_through_last }
import ./parts { Part }
import ./runs { Runs }

// Where to cut a text whose holders change at a position, which may follow collapsed whitespace.
pub fn cut_before(position: Size, sides: Sides, runs: Runs) -> Int {
  claim result <= position and runs.hides(result, position)

  if sides.is_innermost_on_right { runs.unseen_start(position) } else { position }
}

// How many of some unseen parts go on the left. They come just before `next`, which can be seen.
pub fn count_on_left<Tag: Owned>(parts: [Part<Tag>], next: Part<Tag>, sides: Sides) -> Int {
  claim 0 <= result <= parts.size

  least = count_beyond_right(parts, next, sides)
  if sides.is_innermost_on_right { least } else { max(least, count_within_left(parts, sides)) }
}

// How many of the parts the right can't reach back to.
fn count_beyond_right<Tag: Owned>(parts: [Part<Tag>], next: Part<Tag>, sides: Sides) -> Int {
  if not sides.has_right_moved { return 0 }
  if next.has_unseen_block { return parts.size }
  count_through_last(parts, part => part.has_unseen_block)
}

// How many of the parts the left can reach.
fn count_within_left<Tag: Owned>(parts: [Part<Tag>], sides: Sides) -> Int {
  if not sides.has_left_moved { return parts.size }
  parts.find_where(part => part.has_unseen_block) else parts.size
}

// A part that the right can't reach, or that has nothing visible after it, is put on the left. If
// the left can't reach it either, it goes outside all the copies.
pub fn goes_outside<Tag: Owned + Copy>(part: Part<Tag>, copies: Copies<Tag>) -> Bool {
  part.has_unseen_block and copies.is_in_moved()
}
