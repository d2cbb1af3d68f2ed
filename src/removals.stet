// Finds where an element keeps its tag, given the marks that take tags off.
//
// Tags can only be compared, and not hashed or sorted. So a sweep keeps the marks that reach each
// element, and the element is compared with just those.

import ./marks { Mark, are_in_order, tag_indexes_at }
import ./runs { Runs }
import ./tree { Span, any_has, are_apart }

import ./proofs/terms/unwrapped { compare_soundly }

// Carries each mark on to the next visible character, so that any gap between two has one.
pub fn past_unseen(marks: [Mark], runs: Runs) -> List<Mark> {
  proved require are_in_order(marks) and every mark in marks { mark.span.start < mark.span.end }
  claim are_in_order(result) and every mark in result { mark.span.start < mark.span.end }
  claim every position: Int {
    if runs.shows(position) {
      tag_indexes_at(position, result) == tag_indexes_at(position, marks)
    }
  }

  var longer = List<Mark>()
  for done, mark in marks {
    invariant longer.size == done and every at, each in longer {
      each.span.start == marks[at].span.start and marks[at].span.end <= each.span.end
    }

    invariant every position: Int {
      if runs.shows(position) {
        tag_indexes_at(position, longer) == tag_indexes_at(position, marks[..done])
      }
    }

    end = runs.next_shown(mark.span.end) else Int.max_value()
    longer.push(Mark { ..mark, span: Span { start: mark.span.start, end } })
  }

  longer
}

// Each mark takes its tag off its span. They're in order of their starts.
pub data Removals<Tag: Owned + Equal> { marks: [Mark], tags: [Tag] }

fn Removals.tag_of(self, index: Int) -> read Tag { @tags[@marks[index].tag_index] }
fn Removals.end_of(self, index: Int) -> Int { @marks[index].span.end }

pub spec fn Removals.are_sound(self) -> Bool {
  are_in_order(@marks) and every mark in @marks { mark.span.start < mark.span.end }
}

pub spec fn Removals.take_off(self, tag: Tag, position: Int) -> Bool {
  any index in 0..@marks.size { @mark_takes_off(index, tag, position) }
}

// From `start` up to `end`, the tag is left in the kept spans and nowhere else.
pub spec fn Removals.leave_just(self, kept: [Span], tag: Tag, start: Int, end: Int) -> Bool {
  if compare_soundly(@tags) {
    every position in start..end { any_has(kept, position) != @take_off(tag, position) }
  }
}

spec fn Removals.mark_takes_off(self, index: Int, tag: Tag, position: Int) -> Bool {
  @outlasts(index, tag, position) and @marks[index].span.start <= position
}

// The mark has this tag, and ends after this position.
spec fn Removals.outlasts(self, index: Int, tag: Tag, position: Int) -> Bool {
  @marks.get(index) is some(mark)
    and position < mark.span.end
    and @tags.get(mark.tag_index) is some(asked)
    and asked == tag
}

spec fn Removals.any_outlasts(self, indexes: [Int], tag: Tag, position: Int) -> Bool {
  any index in indexes { @outlasts(index, tag, position) }
}

// Of the first `count` marks, those that have this tag end by this position.
spec fn Removals.end_by(self, count: Int, tag: Tag, position: Int) -> Bool {
  if compare_soundly(@tags) {
    every index in 0..count { not @outlasts(index, tag, position) }
  }
}

// `started` counts the marks that begin at or before the last element that was entered. `open` has
// the indexes of those that hadn't ended, less some that a longer one with that tag stands for.
pub data Progress { started: Int = 0, open: List<Int> = [] }

// The sweep hasn't passed this position, and from here on the open marks do all that the started
// ones do.
pub spec fn Removals.can_go_on(self, progress: Progress, position: Int) -> Bool {
  @are_sound()
    and 0 <= progress.started <= @marks.size
    and (every index in 0..progress.started { @marks[index].span.start <= position })
    and (every index in progress.open { 0 <= index < progress.started })
    and every index in 0..progress.started {
      every tag: Tag {
        every later: Int {
          if compare_soundly(@tags) and position <= later and @outlasts(index, tag, later) {
            @any_outlasts(progress.open, tag, later)
          }
        }
      }
    }
}

// What's known where an element begins. The first `started` marks take its tag off as far as
// `reach`, and the others begin later.
pub data Entry { position: Int, started: Int, reach: Int }

pub spec fn Removals.is_entry(self, entry: Entry, tag: Tag) -> Bool {
  position = entry.position
  @are_sound()
    and 0 <= entry.started <= @marks.size
    and position <= entry.reach
    and (every index in entry.started..@marks.size { position < @marks[index].span.start })
    and @end_by(entry.started, tag, entry.reach)
    and every later in position..entry.reach { @take_off(tag, later) }
}

// Elements have to be entered in document order.
pub fn Removals.enter(self, tag: Tag, position: Int, edit progress: Progress) -> Entry {
  proved require @can_go_on(progress, position)
  claim @can_go_on(progress, position) and @is_entry(result, tag) and result.position == position

  while @marks.get(progress.started) is some(mark) and mark.span.start <= position {
    invariant @can_go_on(progress, position)

    progress.open.push(progress.started)
    progress.started += 1
  }

  progress.open.retain(index => @end_of(index) > position)
  prove @can_go_on(progress, position)
  @merge_oldest(edit progress.open)

  var reach = position
  prove @can_go_on(progress, position)
  for done, index in progress.open {
    invariant position <= reach and not @any_outlasts(progress.open[..done], tag, reach)
    invariant every later in position..reach { @take_off(tag, later) }

    if @tag_of(index) == tag { reach = max(reach, @end_of(index)) }
  }

  Entry { position, started: progress.started, reach }
}

// Leaves just the longest of the marks that have the first one's tag, and puts it last. Merging one
// tag for each element costs no more than that element's own search, where merging them all at
// once would compare every tag with every other.
fn Removals.merge_oldest(self, edit open: List<Int>) {
  claim every index in open { (old open).has(index) }
  claim every tag: Tag {
    every position: Int {
      if compare_soundly(@tags) and @any_outlasts(old open, tag, position) {
        @any_outlasts(open, tag, position)
      }
    }
  }

  if open.size < 2 { return }
  var longest = open[0], merged = List<Int>()
  for at in 1..open.size {
    invariant open.has(longest) and every other in merged { open.has(other) }
    invariant every tag: Tag {
      every position: Int {
        if compare_soundly(@tags) and @any_outlasts(open[..at], tag, position) {
          @outlasts(longest, tag, position) or @any_outlasts(merged, tag, position)
        }
      }
    }

    index = open[at]
    if @tag_of(index) != @tag_of(longest) {
      merged.push(index)
    } else if @end_of(index) > @end_of(longest) {
      longest = index
    }
  }

  merged.push(longest)
  open = merged
}

// The spans of an element that no mark takes its tag off, in order. It ends at `end`.
pub fn Removals.kept_spans(self, tag: Tag, entry: Entry, end: Int) -> List<Span> {
  proved require @is_entry(entry, tag)
  claim are_apart(result)
  claim @leave_just(result, tag, entry.position, end)

  var kept = List<Span>(), reach = entry.reach
  for index in entry.started..@marks.size {
    invariant entry.reach <= reach and are_apart(kept) and every each in kept { each.end <= reach }
    invariant @end_by(index, tag, reach)
    invariant @leave_just(kept, tag, entry.position, reach)

    span = @marks[index].span
    if max(reach, span.start) >= end { break }
    if @tag_of(index) != tag { continue }
    if reach < span.start { kept.push(Span { start: reach, end: span.start }) }
    reach = max(reach, span.end)
  }

  if reach < end { kept.push(Span { start: reach, end }) }
  kept
}
