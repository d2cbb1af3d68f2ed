// Finds where an element keeps its tag, given the marks that take tags off.
//
// Tags can only be compared, and not hashed or sorted. So a sweep keeps the marks that reach each
// element, and the element is compared with just those.

import ./marks { Mark }
import ./tree { Span }

// Each mark takes its tag off its span. They're in order of their starts.
pub data Removals<Tag: Owned + Equal> { marks: [Mark], tags: [Tag] }

fn Removals.tag_of(self, index: Int) -> read Tag { @tags[@marks[index].tag_index] }
fn Removals.end_of(self, index: Int) -> Int { @marks[index].span.end }

// `started` counts the marks that begin at or before the last element that was entered. `open` has
// the indexes of those that hadn't ended, less some that a longer one with that tag stands for.
pub data Progress { started: Int = 0, open: List<Int> = [] }

// What's known where an element begins. The first `started` marks take its tag off as far as
// `reach`, and the others begin later.
pub data Entry { started: Int, reach: Int }

// Elements have to be entered in document order.
pub fn Removals.enter(self, tag: Tag, position: Int, edit progress: Progress) -> Entry {
  while @marks.get(progress.started) is some(mark) and mark.span.start <= position {
    progress.open.push(progress.started)
    progress.started += 1
  }

  progress.open.retain(index => @end_of(index) > position)
  @merge_oldest(edit progress.open)

  var reach = position
  for index in progress.open {
    if @tag_of(index) == tag { reach = max(reach, @end_of(index)) }
  }

  Entry { started: progress.started, reach }
}

// Leaves just the longest of the marks that have the first one's tag, and puts it last. Merging one
// tag for each element costs no more than that element's own search, where merging them all at
// once would compare every tag with every other.
fn Removals.merge_oldest(self, edit open: List<Int>) {
  if open.size < 2 { return }
  var longest = open[0], merged = List<Int>()
  for index in open[1..] {
    if @tag_of(index) != @tag_of(longest) {
      merged.push(index)
    } else if @end_of(index) > @end_of(longest) {
      longest = index
    }
  }

  merged.push(longest)
  open = merged
}

// The spans of an element that no mark takes its tag off, in order. It ends at `end`.
pub fn Removals.kept_spans(self, tag: Tag, entry: Entry, end: Int) -> List<Span> {
  var kept = List<Span>(), reach = entry.reach
  for index in entry.started..@marks.size {
    span = @marks[index].span
    if span.start >= end { break }
    if @tag_of(index) != tag { continue }
    if reach < span.start { kept.push(Span { start: reach, end: span.start }) }
    reach = max(reach, span.end)
  }

  if reach < end { kept.push(Span { start: reach, end }) }
  kept
}
