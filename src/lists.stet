// A search that std's lists don't have.

// How many items there are up to and including the last one that matches, or 0 if none does.
pub fn count_through_last<Item>(items: [Item], matches: pure fn(Item) -> Bool) -> Int {
  if items.find_last_where(matches) is some(last) { last + 1 } else { 0 }
}
