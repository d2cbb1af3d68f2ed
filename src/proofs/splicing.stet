// Lemmas about `spliced`.

part of splicing

proof fn skeleton_survives<Tag: Owned>(
  all: [Item<Tag>],
  splices: [Splice<Tag>],
  styles: Styles<Tag>,
) {
  require every splice in splices { splice.filling is :text(_) }
  claim identical(skeleton(spliced(all, 0, splices, styles)), skeleton(all))

  if all.last() is some(last) {
    skeleton_survives(all[..all.size - 1], splices, styles)
    text_has_no_skeleton(last.enclosing, placed_at(all.size - 1, false, splices), styles)
    text_has_no_skeleton(last.enclosing, placed_at(all.size - 1, true, splices), styles)
  }
}

proof fn text_has_no_skeleton<Tag: Owned>(
  enclosing: [Tag],
  splices: [Splice<Tag>],
  styles: Styles<Tag>,
) {
  require every splice in splices { splice.filling is :text(_) }
  claim skeleton(within(enclosing, fillings(splices, styles))).size == 0

  prove every item in fillings(splices, styles) { not is_permanent(item) }
}

proof fn blocks_survive<Tag: Owned>(all: [Item<Tag>], splices: [Splice<Tag>], styles: Styles<Tag>) {
  require every splice in splices { has_no_block(splice.filling.all_items(styles)) }
  claim identical(block_edges(spliced(all, 0, splices, styles)), block_edges(all))

  if all.last() is some(last) {
    blocks_survive(all[..all.size - 1], splices, styles)
    fillings_have_no_edges(last.enclosing, placed_at(all.size - 1, false, splices), styles)
    fillings_have_no_edges(last.enclosing, placed_at(all.size - 1, true, splices), styles)
  }
}

proof fn fillings_have_no_edges<Tag: Owned>(
  enclosing: [Tag],
  splices: [Splice<Tag>],
  styles: Styles<Tag>,
) {
  require every splice in splices { has_no_block(splice.filling.all_items(styles)) }
  claim block_edges(within(enclosing, fillings(splices, styles))).size == 0
}

proof fn splice_in_two_parts<Tag: Owned>(
  first: [Item<Tag>],
  second: [Item<Tag>],
  start: Int,
  splices: [Splice<Tag>],
  styles: Styles<Tag>,
) {
  claim identical(
    spliced(first + second, start, splices, styles),
    spliced(first, start, splices, styles) + spliced(second, start + first.size, splices, styles),
  )

  if second.size > 0 {
    splice_in_two_parts(first, second[..second.size - 1], start, splices, styles)
  }
}

proof fn splice_inside<Tag: Owned>(
  tag: Tag,
  inner: [Item<Tag>],
  start: Int,
  splices: [Splice<Tag>],
  styles: Styles<Tag>,
) {
  claim identical(
    spliced(inside(tag, inner), start, splices, styles),
    inside(tag, spliced(inner, start, splices, styles)),
  )

  if inner.size > 0 {
    last = inner.size - 1
    splice_inside(tag, inner[..last], start, splices, styles)
    prove identical(inside(tag, inner)[..last], inside(tag, inner[..last]))
  }
}

proof fn splice_inside_block<Tag: Owned>(
  tag: Tag,
  inner: [Item<Tag>],
  start: Int,
  splices: [Splice<Tag>],
  styles: Styles<Tag>,
) {
  claim identical(
    spliced(inside(tag, between_edges(inner)), start, splices, styles),
    inside(tag, between_edges(spliced(inner, start + 1, splices, styles))),
  )

  edge = [bare<Tag>(:block_edge)]
  splice_inside(tag, between_edges(inner), start, splices, styles)
  splice_in_two_parts(edge, inner, start, splices, styles)
}

proof fn placed_together<Tag: Owned>(
  position: Int,
  is_after: Bool,
  splices: [Splice<Tag>],
  first: Int,
  end: Int,
) {
  require 0 <= first <= end <= splices.size
  require every index, splice in splices {
    splice.is_placed_at(position, is_after) == (first <= index < end)
  }

  claim identical(placed_at(position, is_after, splices), splices[first..end])

  if splices.size > 0 {
    last = splices.size - 1
    placed_together(position, is_after, splices[..last], min(first, last), min(end, last))
  }
}

proof fn splice_stretch<Tag: Owned>(
  text: [u8],
  start: Int,
  from: Int,
  to: Int,
  is_kept: Bool,
  splices: [Splice<Tag>],
) {
  require 0 <= from <= to <= text.size, is_stretch(start + from, start + to, is_kept, splices)
  claim every styles: Styles<Tag> {
    identical(
      spliced(text_items<Tag>(text[..to]), start, splices, styles),
      spliced(text_items<Tag>(text[..from]), start, splices, styles)
        + text_items<Tag>(text[from..if is_kept { to } else { from }]),
    )
  }

  decreases to

  if from < to { splice_stretch(text, start, from, to - 1, is_kept, splices) }
}

proof fn splice_one_byte<Tag: Owned>(text: [u8], start: Int, at: Int, splices: [Splice<Tag>]) {
  require 0 <= at < text.size
  claim every styles: Styles<Tag> {
    identical(
      spliced(text_items<Tag>(text[..at + 1]), start, splices, styles),
      spliced(text_items<Tag>(text[..at]), start, splices, styles)
        + fillings(placed_at(start + at, false, splices), styles)
        + text_items<Tag>(if is_removed(start + at, splices) { [] } else { [text[at]] })
        + fillings(placed_at(start + at, true, splices), styles),
    )
  }
}
