// Defines what encloses a character once tags are taken off it, for claims to refer to. None of
// this is compiled.

import ../../runs { Range, Runs }
import ../../tree { Styles }
import ./items { Item }

// Two of these tags that equal each other match the same elements. The claims that need this say
// so, since an importer's release proves them again for its own tags, and can't show it for a type
// that holds itself and a Map or a float.
pub spec fn compare_soundly<Tag: Owned + Equal>(tags: [Tag]) -> Bool {
  every first in tags {
    every second in tags {
      every own: Tag {
        if first == second { (first == own) == (second == own) }
      }
    }
  }
}

// Each visible character has lost the tags of the ranges that it's in, and has all its others.
pub spec fn is_unwrapped<Tag: Owned + Equal>(
  after: [Item<Tag>],
  before: [Item<Tag>],
  ranges: [Range],
  tags: [Tag],
  runs: Runs,
  styles: Styles<Tag>,
) -> Bool {
  after.size == before.size and every offset, source in runs.sources {
    if source.kind is not :boundary {
      at = source.position
      0 <= at < before.size
        and are_same_elements(
          after[at].enclosing,
          tags_left(before[at].enclosing, offset, ranges, tags, styles),
          styles,
        )
    }
  }
}

pub spec fn tags_left<Tag: Owned + Equal>(
  own: [Tag],
  offset: Int,
  ranges: [Range],
  tags: [Tag],
  styles: Styles<Tag>,
) -> [Tag] {
  own.filter(
    tag => not (styles.display(tag) is :inline and is_asked_off(tag, offset, ranges, tags))
  )
}

pub spec fn is_asked_off<Tag: Owned + Equal>(
  tag: Tag,
  offset: Int,
  ranges: [Range],
  tags: [Tag],
) -> Bool {
  any index, range in ranges {
    range.start <= offset < range.end and tags.get(index) is some(asked) and asked == tag
  }
}

// The inline ones are in the same order too. So are all of them, unless one of the wanted elements
// is inline and has a block inside it. Both lists are innermost first.
pub spec fn are_same_elements<Tag: Owned>(
  found: [Tag],
  wanted: [Tag],
  styles: Styles<Tag>,
) -> Bool {
  is_permutation(found, wanted)
    and identical(inlines(found, styles), inlines(wanted, styles))
    and if has_blocks_outermost(wanted, styles) { identical(found, wanted) }
}

spec fn inlines<Tag: Owned>(tags: [Tag], styles: Styles<Tag>) -> [Tag] {
  tags.filter(tag => styles.display(tag) is :inline)
}

spec fn has_blocks_outermost<Tag: Owned>(tags: [Tag], styles: Styles<Tag>) -> Bool {
  every depth, outer in tags {
    if styles.display(outer) is :inline {
      every inner in 0..depth { styles.display(tags[inner]) is :inline }
    }
  }
}

// Of the inline elements that are wanted around a block, the `moved` ones are found inside it.
pub proof fn move_into_block<Tag: Owned>(
  found: [Tag],
  own: [Tag],
  block: Tag,
  moved: [Tag],
  around: [Tag],
  styles: Styles<Tag>,
) {
  spec wanted = own + [block] + (moved + around)

  require are_same_elements(found, own + moved, styles), styles.display(block) is not :inline
  require every tag in moved + around { styles.display(tag) is :inline }

  claim are_same_elements(found + [block] + around, wanted, styles)

  prove is_permutation(found + [block] + around, wanted)
  prove identical(inlines(found + [block] + around, styles), inlines(wanted, styles))
  if (moved + around).size > 0 {
    prove styles.display(wanted[own.size]) is not :inline
      and styles.display(wanted[own.size + 1]) is :inline
  }
}

// No visible character in the range is inside an inline element with this tag.
pub spec fn is_free_of<Tag: Owned + Equal>(
  tag: Tag,
  range: Range,
  all: [Item<Tag>],
  runs: Runs,
  styles: Styles<Tag>,
) -> Bool {
  every offset, source in runs.sources {
    if range.start <= offset < range.end and source.kind is not :boundary {
      all.get(source.position) is some(item)
        and every own in item.enclosing { not (tag == own and styles.display(own) is :inline) }
    }
  }
}

pub proof fn unwrapping_frees<Tag: Owned + Equal>(
  index: Int,
  after: [Item<Tag>],
  before: [Item<Tag>],
  ranges: [Range],
  tags: [Tag],
  runs: Runs,
  styles: Styles<Tag>,
) {
  require 0 <= index < ranges.size, tags.size == ranges.size
  require is_unwrapped(after, before, ranges, tags, runs, styles)
  claim is_free_of(tags[index], ranges[index], after, runs, styles)
}
