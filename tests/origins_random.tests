// Compares `origins` and `tags_along` with the model, on random documents.

import ./helpers/model { Tag }
import ./helpers/samples { each_sample }

test "each byte leads back to where it came from" {
  each_sample(sample => {
    for pick in sample.picks {
      var expected = List<(Int, List<Int>, Int?)>(), at = pick.range.start
      for glyph in sample.glyphs_in(pick) {
        for step in 0..glyph.text.size {
          cell = sample.cells[glyph.cell else continue]
          expected.push((at + step, cell.path, cell.offset.map(offset => offset + step)))
        }

        at += glyph.text.size
      }

      var found = List<(Int, List<Int>, Int?)>()
      for origin in sample.view.origins(pick.range) {
        for step in 0..origin.range.end - origin.range.start {
          found.push(
            (origin.range.start + step, origin.path, origin.offset.map(offset => offset + step))
          )
        }
      }

      expect found == expected
    }
  })
}

test "the tags along a path are those of the elements that it goes through" {
  each_sample(sample => {
    for cell in sample.cells {
      own: List<Tag> = if cell.content is :whole(tag, _) { [tag] } else { [] }
      expect sample.view.tags_along(cell.path) == cell.enclosing + own
    }
  })
}
