// Lets a test compare what a call refuses, or that it refuses nothing, with `==`.

import plaintext { Range, Refusal, Replacement }

pub fn refusal_of<Answer: Owned>(call: fn() -> Answer fails Refusal) -> Refusal? {
  _ = call() catch refusal { return refusal }
  none
}

pub fn range(start: Int, end: Int) -> Range { Range { start, end } }

// Requests for some ranges, where it doesn't matter what goes there.
pub fn replacements(ranges: [Range]) -> List<Replacement> {
  ranges.map(each => Replacement { range: each, text: "x" })
}
