// Defines what encloses a character once it's wrapped, for claims to refer to. None of this is
// compiled.

import ../../marks { ranges_at }
import ../../runs { Range, Runs }
import ./items { Item }

// Each visible character has gained one wrapper for each range that it's in, and no other. They
// nest as `order` says, which has the ranges' indexes, outermost first.
pub spec fn is_wrapped<Tag: Owned>(
  after: [Item<Tag>],
  before: [Item<Tag>],
  order: [Int],
  ranges: [Range],
  tags: [Tag],
  runs: Runs,
) -> Bool {
  after.size == before.size and every offset, source in runs.sources {
    if source.kind is not :boundary {
      at = source.position
      0 <= at < before.size
        and is_woven(
          after[at].enclosing,
          before[at].enclosing,
          ranges_at(offset, order, ranges),
          tags,
        )
    }
  }
}

// `all` interleaves a character's `own` elements with its wrappers, and keeps the order of each.
// Both lists of tags are innermost first. `added` has the wrappers' indexes in `tags`, outermost
// first.
pub spec fn is_woven<Tag: Owned>(all: [Tag], own: [Tag], added: [Int], tags: [Tag]) -> Bool {
  decreases all.size

  outermost = all.last() else return own.size == 0 and added.size == 0
  inner = all[..all.size - 1]
  is_own = own.last() is some(tag) and identical(tag, outermost)
  is_added = added.first() is some(index)
    and tags.get(index) is some(wrapper)
    and identical(wrapper, outermost)
  (is_own and is_woven(inner, own[..own.size - 1], added, tags))
    or (is_added and is_woven(inner, own, added[1..], tags))
}
