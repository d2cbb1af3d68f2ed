// Defines which inline elements are between two nested blocks, for claims to refer to. None of this
// is compiled.

import ../../tree { Styles }
import ./items { Item, blocks, is_in_same_blocks, tagged }

// No block has more of any tag between it and its parent block than it had. A block with no parent
// among these items may also have the `spare` tags around it.
pub spec fn adds_none_between<Tag: Owned>(
  after: [Item<Tag>],
  before: [Item<Tag>],
  spare: [Tag],
  styles: Styles<Tag>,
) -> Bool {
  after.size == before.size
    and every at, item in before { has_no_more_between(after[at], item, spare, styles) }
}

pub spec fn has_no_more_between<Tag: Owned>(
  after: Item<Tag>,
  before: Item<Tag>,
  spare: [Tag],
  styles: Styles<Tag>,
) -> Bool {
  if before.content is :block_edge {
    every tag: Tag {
      count_between(tag, after.enclosing, styles)
        <= count_between(tag, before.enclosing, styles)
          + count_around(tag, before.enclosing, spare, styles)
    }
  }
}

// How often a tag is outside the innermost block, and inside any other. `own` is innermost first.
spec fn count_between<Tag: Owned>(tag: Tag, own: [Tag], styles: Styles<Tag>) -> Int {
  last = own.last() else return 0
  inner = own[..own.size - 1]
  count_between(tag, inner, styles)
    + if styles.display(last) is :inline { count_around(tag, inner, [last], styles) } else { 0 }
}

// What some more inline elements would add to that, if they went around these.
spec fn count_around<Tag: Owned>(tag: Tag, own: [Tag], more: [Tag], styles: Styles<Tag>) -> Int {
  if blocks(own, styles).size == 1 { count_in(more, tag) } else { 0 }
}

pub spec fn count_in<Tag: Owned>(tags: [Tag], tag: Tag) -> Int {
  tags.count(each => identical(each, tag))
}

proof fn count_inlines<Tag: Owned>(own: [Tag], more: [Tag], styles: Styles<Tag>) {
  require every each in more { styles.display(each) is :inline }
  claim identical(blocks(own + more, styles), blocks(own, styles))
  claim every tag: Tag {
    count_between(tag, own + more, styles)
      == count_between(tag, own, styles) + count_around(tag, own, more, styles)
  }

  if more.last() is some(last) {
    rest = more[..more.size - 1]
    count_inlines(own, rest, styles)
  }
}

// Inline elements may go around the items, if there's a spare tag for each.
pub proof fn use_spare<Tag: Owned>(
  after: Item<Tag>,
  inner: Item<Tag>,
  before: Item<Tag>,
  around: [Tag],
  spare: [Tag],
  styles: Styles<Tag>,
) {
  require is_in_same_blocks(inner, before, styles), has_no_more_between(inner, before, [], styles)
  require identical(after.enclosing, inner.enclosing + around),
    every each in around { styles.display(each) is :inline }
  require every tag: Tag { count_in(around, tag) <= count_in(spare, tag) }
  claim has_no_more_between(after, before, spare, styles)

  count_inlines(inner.enclosing, around, styles)
}

// An inline element that was around the items accounts for one spare tag.
pub proof fn give_back_spare<Tag: Owned>(
  after: Item<Tag>,
  before: Item<Tag>,
  tag: Tag,
  spare: [Tag],
  styles: Styles<Tag>,
) {
  require styles.display(tag) is :inline
  require has_no_more_between(after, before, spare + [tag], styles)
    or has_no_more_between(after, before, spare, styles)
  claim has_no_more_between(after, tagged(before, tag), spare, styles)
}

pub proof fn enclose_both<Tag: Owned>(
  after: Item<Tag>,
  before: Item<Tag>,
  tag: Tag,
  styles: Styles<Tag>,
) {
  require is_in_same_blocks(after, before, styles), has_no_more_between(after, before, [], styles)
  claim has_no_more_between(tagged(after, tag), tagged(before, tag), [], styles)
}
