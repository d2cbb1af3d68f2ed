// A plain text view of a marked-up tree, which maps back to the tree's nodes.
//
// Each call's claims are its promises, and src/proofs/terms defines the terms that they use.

pub module

import ./src/editing {
  are_good, carry_out, change_for_edit, change_for_replacement, in_text_order, is_fair, splices_for,
}
import ./src/layout { Layout, has_addresses }
import ./src/marks { nesting_order }
import ./src/origins
import ./src/points
import ./src/refusals
import ./src/runs
import ./src/splicing { all_arrive, block_edges, in_tree_order, skeleton, spliced }
import ./src/tree { Styles }
import ./src/unwrapping
import ./src/wrapping

import ./src/proofs/terms/between_blocks { adds_none_between }
import ./src/proofs/terms/items { Item, are_in_same_blocks, items }
import ./src/proofs/terms/paths
import ./src/proofs/terms/reading { visible_text }
import ./src/proofs/terms/tracing { has_edge, is_traced, stays_in_block, things }
import ./src/proofs/terms/unwrapped { compare_soundly, is_free_of, is_unwrapped }
import ./src/proofs/terms/wrapped { is_wrapped }

pub type Address = paths.Address

pub type Node<Tag: Owned> = tree.Node<Tag>
pub type Display = tree.Display
pub type Range = runs.Range
pub type Origin = origins.Origin
pub type Replacement = editing.Replacement
pub type Edit<Tag: Owned> = editing.Edit<Tag>
pub type Target = editing.Target
pub type Side = points.Side
pub type Refusal = refusals.Refusal
pub type Reason = refusals.Reason

// A range, and the tag to put around it or take off it, which has to be inline.
pub data Wrapping<Tag: Owned> { range: Range, tag: Tag }

// A document and its visible text. A view never changes, so a range that's found in its text can't
// go stale.
pub type View<Tag: Owned + Copy> {
  pub readonly nodes: List<Node<Tag>>,
  styles: Styles<Tag>,
  layout: Layout,
}
  claim @layout.text == visible_text(@nodes, @styles)
  claim is_traced(@layout.text, @layout.runs.sources, things(items(@nodes, @styles, [])))
  claim has_addresses(@layout.places, [], 0, @nodes, @styles)

// Flattens a document. `display_of` says how an element with a given tag appears in the text.
pub fn View.new(take nodes: List<Node<Tag>>, take display_of: fn(Tag) -> Display) -> View<Tag> {
  styles = Styles { display_of }
  layout = Layout.new(nodes, styles)
  View { nodes, styles, layout }
}

// The text that a reader sees.
pub fn View.text(self) -> Str { @layout.text }

// Says where the characters in a range came from, in order. The newline between two blocks comes
// from no node, and is left out.
pub fn View.origins(self, range: Range) -> List<Origin> fails Refusal {
  claim succeeds == refusals.is_readable(@layout, range)
  claim if fails refusal { refusal.range == range }
  claim if succeeds { origins.cover(result, range.start, range.end, @layout) }
  claim if succeeds {
    every origin in result { origins.leads_back(origin, @layout, @nodes, @styles) }
  }

  if refusals.to_read(@layout, range) is some(reason) { fail Refusal { range, reason } }
  found = origins.of_range(@layout, range)
  prove every origin in found { origins.leads_back(origin, @layout, @nodes, @styles) } by {
    origins.agreeing_origin_leads_back(origin, @layout, @nodes, @styles)
  }

  found
}

// The tags of the elements along an origin's path, outermost first. Returns none if the path leads
// to no node of this view. An empty path stands for the document itself, which has no tags.
pub fn View.tags_along(self, path: [Int]) -> List<Tag>? { origins.tags_along(@nodes, path) }

// Why `replace` would refuse this range on its own, or none if it wouldn't. Use it to pass over the
// matches that cross a block boundary.
pub fn View.refusal_to_replace(self, range: Range) -> Reason? {
  claim (result is none) == refusals.is_replaceable(@layout, range)
  claim if result is none { @is_in_one_block(range) } by {
    // The text has a boundary wherever the tree has an edge, so a range with none passes no edge.
    stays_in_block(
      @layout.text,
      @layout.runs.sources,
      things(@items(@nodes)),
      range.start,
      range.end - 1,
    )
  }

  refusals.to_replace(@layout, range)
}

// Returns the document with each range replaced. The ranges may come in any order, and may touch
// but not overlap. If one is refused, nothing is returned.
//
// The new text goes where the range's first character was, inside the same elements. An inline
// element that's left with no children is removed. Hidden elements are kept, but a stand-in or a
// line break is removed with all that it holds.
pub fn View.replace(self, replacements: [Replacement]) -> List<Node<Tag>> fails Refusal {
  spec changes = in_text_order(replacements.map(each => change_for_replacement<Tag>(each)))

  // Each text goes where its range's first character was, and nothing else that's seen changes.
  claim if succeeds and splices_for(@layout, changes, @styles) returns splices {
    carry_out(splices, changes, @layout)
      and all_arrive(splices, @items(@nodes))
      and identical(@items(result), spliced(@items(@nodes), 0, in_tree_order(splices), @styles))
  }

  // No block is merged, lost or moved, and nor is a hidden element.
  claim if succeeds {
    identical(skeleton(@items(result)), skeleton(@items(@nodes)))
  }

  // No range crosses a block boundary, or is bad in any other way.
  claim if succeeds {
    every replacement in replacements { @refusal_to_replace(replacement.range) is none }
  }

  // A good batch is accepted, and a refusal names the first range that's at fault.
  claim succeeds == are_good(changes, @layout, @styles)
  claim if fails refusal { is_fair(refusal, changes, @layout, @styles) }
  claim if fails refusal {
    refusal.reason is :overlaps or refusal.reason == @refusal_to_replace(refusal.range)
  }

  @make_changes(in_text_order(replacements.map(each => change_for_replacement<Tag>(each))))
}

// Why `apply` would refuse this edit on its own, or none if it wouldn't.
pub fn View.refusal_to_apply(self, request: Edit<Tag>) -> Reason? {
  claim (result is none) == editing.is_good_alone(change_for_edit(request), @layout, @styles)

  editing.own_fault(@layout, change_for_edit(request), @styles)
}

// Returns the document with each edit's content put in, exactly as it's given. The edits may come
// in any order. If one is refused, nothing is returned.
//
// A range is removed as `replace` would remove it, and its content goes where its first character
// was, inside the same elements. A point's content goes directly beside its neighbor, inside the
// elements that enclose that. A point may be at either end of a range, but not inside one.
pub fn View.apply(self, edits: [Edit<Tag>]) -> List<Node<Tag>> fails Refusal {
  spec changes = in_text_order(edits.map(each => change_for_edit(each)))

  // Each edit's content arrives whole and once, where it was asked for.
  claim if succeeds and splices_for(@layout, changes, @styles) returns splices {
    carry_out(splices, changes, @layout)
      and all_arrive(splices, @items(@nodes))
      and identical(@items(result), spliced(@items(@nodes), 0, in_tree_order(splices), @styles))
  }

  // No block is added, split, merged or lost.
  claim if succeeds {
    identical(block_edges(@items(result)), block_edges(@items(@nodes)))
  }

  // A good batch is accepted, and a refusal names the first edit that's at fault.
  claim succeeds == are_good(changes, @layout, @styles)
  claim if fails refusal { is_fair(refusal, changes, @layout, @styles) }

  @make_changes(in_text_order(edits.map(each => change_for_edit(each))))
}

// Why `wrap` or `unwrap` would refuse this wrapping, or none if they wouldn't.
pub fn View.refusal_to_wrap(self, request: Wrapping<Tag>) -> Reason? {
  claim (result is none)
    == (@styles.display(request.tag) is :inline and refusals.is_editable(@layout, request.range))

  // Any other kind of element would add to the text or hide some of it.
  if @styles.display_of(request.tag) is not :inline { return :wrapper_not_inline }
  refusals.to_edit(@layout, request.range)
}

// Returns the document with each range wrapped. The ranges may come in any order, overlap and cross
// blocks. If one is refused, nothing is returned.
//
// No element of the document is split, so a range that enters or leaves one gets a wrapper on each
// side of its edge. Where wrappers nest, the range that starts first is outermost, then the longer
// one, then the one that's listed first.
pub fn View.wrap(self, requests: [Wrapping<Tag>]) -> List<Node<Tag>> fails Refusal {
  spec ranges = ranges_of(requests)
  spec tags = tags_of(requests)

  // The visible text never changes, and apart from the wrappers, nor does what encloses anything.
  claim if succeeds { visible_text(result, @styles) == @text() }
  claim if succeeds {
    identical(items(result, @styles, tags), items(@nodes, @styles, tags))
  }

  // Each visible character gets a wrapper for each range that it's in, in order, and no other.
  claim if succeeds {
    is_wrapped(@items(result), @items(@nodes), nesting_order(ranges), ranges, tags, @layout.runs)
  }

  // It fails just if a request is bad, and names the first.
  claim @first_refusal(requests) == if fails refusal { refusal } else { none }

  if @first_refusal(requests) is some(refusal) { fail refusal }
  wrapping.wrap(@nodes, ranges_of(requests), tags_of(requests), @layout, @styles)
}

// Returns the document with each tag taken off its range, at every level. The ranges may come in
// any order, overlap and cross blocks. If `wrap` would refuse one, nothing is returned.
//
// An element that's only partly in the ranges is split, so that the rest keeps its tag, and so are
// the inline elements inside it. A block isn't split, and they go inside it instead, in their old
// order, and on down into its blocks.
pub fn View.unwrap<Tag: Owned + Copy + Equal>(self, requests: [Wrapping<Tag>]) -> List<Node<Tag>>
    fails Refusal {
  spec ranges = ranges_of(requests)
  spec tags = tags_of(requests)

  // The visible text never changes, and nothing is lost or leaves its blocks.
  claim if succeeds { visible_text(result, @styles) == @text() }
  claim if succeeds { are_in_same_blocks(@items(result), @items(@nodes), @styles) }

  // No element comes to be between two nested blocks.
  claim if succeeds {
    adds_none_between(@items(result), @items(@nodes), [], @styles)
  }

  // No visible character in a range is left inside an element with that range's tag.
  claim if succeeds and compare_soundly(tags) {
    every request in requests {
      is_free_of(request.tag, request.range, @items(result), @layout.runs, @styles)
    }
  }

  // Each visible character keeps all its other elements, the inline ones in order, and gains none.
  claim if succeeds and compare_soundly(tags) {
    is_unwrapped(@items(result), @items(@nodes), ranges, tags, @layout.runs, @styles)
  }

  // It fails just if a request is bad, and names the first.
  claim @first_refusal(requests) == if fails refusal { refusal } else { none }

  if @first_refusal(requests) is some(refusal) { fail refusal }
  unwrapping.unwrap(@nodes, ranges_of(requests), tags_of(requests), @layout, @styles)
}

// The work of both `replace` and `apply`.
fn View.make_changes(self, changes: [editing.Change<Tag>]) -> List<Node<Tag>> fails Refusal {
  proved require editing.are_in_text_order(changes)

  splices = splices_for(@layout, changes, @styles)
  proof editing.splices_arrive(splices, changes, @layout, @items(@nodes))
  splicing.apply(@nodes, in_tree_order(splices), @styles)
}

// What `wrap` and `unwrap` fail with: the first request that `refusal_to_wrap` refuses, and why.
fn View.first_refusal(self, requests: [Wrapping<Tag>]) -> Refusal? {
  claim (result is not none) == requests.any(request => @refusal_to_wrap(request) is not none)
  claim if result is some(refusal) {
    requests.first_where(request => @refusal_to_wrap(request) is not none) is some(first)
      and refusal.range == first.range
      and refusal.reason == @refusal_to_wrap(first)
  }

  for request in requests {
    if @refusal_to_wrap(request) is some(reason) { return Refusal { range: request.range, reason } }
  }

  none
}

fn ranges_of<Tag: Owned>(requests: [Wrapping<Tag>]) -> List<Range> {
  claim result.size == requests.size
  claim every index, request in requests { result[index] == request.range }

  requests.map(request => request.range)
}

fn tags_of<Tag: Owned + Copy>(requests: [Wrapping<Tag>]) -> List<Tag> {
  claim result.size == requests.size
  claim every index, request in requests { identical(result[index], request.tag) }

  requests.map(request => request.tag)
}

// All that some nodes hold, in order, each with the elements that enclose it.
spec fn View.items(self, nodes: [Node<Tag>]) -> [Item<Tag>] { items(nodes, @styles, []) }

// The range has no boundary, and in the tree, no block begins or ends between its first character
// and its last.
spec fn View.is_in_one_block(self, range: Range) -> Bool {
  sources = @layout.runs.sources
  @layout.runs.is_in_one_block(range)
    and not has_edge(
      things(@items(@nodes)),
      sources[range.start].position,
      sources[range.end - 1].position,
    )
}
