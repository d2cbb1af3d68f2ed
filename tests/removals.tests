import /src/marks { Mark }
import /src/removals { Progress, Removals }
import /src/tree { Span }

const tags: List<Text> = ["a", "b"]

fn span(start: Int, end: Int) -> Span { Span { start, end } }
fn a_off(start: Int, end: Int) -> Mark { Mark { span: span(start, end), tag_index: 0 } }
fn b_off(start: Int, end: Int) -> Mark { Mark { span: span(start, end), tag_index: 1 } }

// Where an element with the tag "a" keeps it.
fn kept_in(element: Span, marks: [Mark]) -> List<Span> {
  removals = Removals<Text> { marks, tags }
  var progress = Progress {}
  removals.kept_spans("a", removals.enter("a", element.start, edit progress), element.end)
}

test "an element keeps its tag between the marks that have it" {
  expect kept_in(span(2, 9), [a_off(0, 3), b_off(3, 9), a_off(4, 7), a_off(5, 6), a_off(8, 12)])
    == [span(3, 4), span(7, 8)]
}

test "marks that only touch an element leave it whole" {
  expect kept_in(span(2, 4), [a_off(0, 2), a_off(4, 6)]) == [span(2, 4)]
}

test "marks that touch each other leave nothing between them" {
  expect kept_in(span(2, 6), [a_off(2, 4), a_off(4, 6)]).is_empty()
}

test "overlapping marks dwindle to the longest for each tag" {
  marks = [a_off(0, 5), b_off(0, 8), a_off(0, 7), b_off(0, 6), a_off(0, 6)]
  removals = Removals<Text> { marks, tags }
  var progress = Progress {}
  expect removals.enter("b", 0, edit progress).reach == 8
  expect removals.enter("a", 1, edit progress).reach == 7
  expect progress.open == [2, 1]
}
