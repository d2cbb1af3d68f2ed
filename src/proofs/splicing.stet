// Lemmas about `spliced`.

part of splicing

proof fn skeleton_survives<Tag: Owned>(all: [Item<Tag>], splices: [Splice]) {
  claim identical(skeleton(spliced(all, 0, splices)), skeleton(all))

  if all.last() is some(last) { skeleton_survives(all[..all.size - 1], splices) }
}

proof fn splice_in_two_parts<Tag: Owned>(
  first: [Item<Tag>],
  second: [Item<Tag>],
  start: Int,
  splices: [Splice],
) {
  claim identical(
    spliced(first + second, start, splices),
    spliced(first, start, splices) + spliced(second, start + first.size, splices),
  )

  if second.size > 0 {
    splice_in_two_parts(first, second[..second.size - 1], start, splices)
  }
}

proof fn splice_inside<Tag: Owned>(tag: Tag, inner: [Item<Tag>], start: Int, splices: [Splice]) {
  claim identical(
    spliced(inside(tag, inner), start, splices),
    inside(tag, spliced(inner, start, splices)),
  )

  if inner.size > 0 {
    last = inner.size - 1
    splice_inside(tag, inner[..last], start, splices)
    prove identical(inside(tag, inner)[..last], inside(tag, inner[..last]))
  }
}

proof fn splice_inside_block<Tag: Owned>(
  tag: Tag,
  inner: [Item<Tag>],
  start: Int,
  splices: [Splice],
) {
  claim identical(
    spliced(inside(tag, between_edges(inner)), start, splices),
    inside(tag, between_edges(spliced(inner, start + 1, splices))),
  )

  edge = [bare<Tag>(:block_edge)]
  splice_inside(tag, between_edges(inner), start, splices)
  splice_in_two_parts(edge, inner, start, splices)
}
