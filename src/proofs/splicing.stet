// Lemmas about `spliced`.

part of splicing

proof fn skeleton_survives<Tag: Owned>(
  all: [Item<Tag>],
  splices: [Splice<Tag>],
  styles: Styles<Tag>,
) {
  require every splice in splices { splice.filling is :text(_) }
  claim identical(skeleton(spliced(all, 0, splices, styles)), skeleton(all))

  if all.last() is some(last) { skeleton_survives(all[..all.size - 1], splices, styles) }
}

proof fn splice_in_two_parts<Tag: Owned>(
  first: [Item<Tag>],
  second: [Item<Tag>],
  start: Int,
  splices: [Splice<Tag>],
  styles: Styles<Tag>,
) {
  claim identical(
    spliced(first + second, start, splices, styles),
    spliced(first, start, splices, styles) + spliced(second, start + first.size, splices, styles),
  )

  if second.size > 0 {
    splice_in_two_parts(first, second[..second.size - 1], start, splices, styles)
  }
}

proof fn splice_inside<Tag: Owned>(
  tag: Tag,
  inner: [Item<Tag>],
  start: Int,
  splices: [Splice<Tag>],
  styles: Styles<Tag>,
) {
  claim identical(
    spliced(inside(tag, inner), start, splices, styles),
    inside(tag, spliced(inner, start, splices, styles)),
  )

  if inner.size > 0 {
    last = inner.size - 1
    splice_inside(tag, inner[..last], start, splices, styles)
    prove identical(inside(tag, inner)[..last], inside(tag, inner[..last]))
  }
}

proof fn splice_inside_block<Tag: Owned>(
  tag: Tag,
  inner: [Item<Tag>],
  start: Int,
  splices: [Splice<Tag>],
  styles: Styles<Tag>,
) {
  claim identical(
    spliced(inside(tag, between_edges(inner)), start, splices, styles),
    inside(tag, between_edges(spliced(inner, start + 1, splices, styles))),
  )

  edge = [bare<Tag>(:block_edge)]
  splice_inside(tag, between_edges(inner), start, splices, styles)
  splice_in_two_parts(edge, inner, start, splices, styles)
}
