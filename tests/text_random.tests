// Compares a view's text with the model's, on random documents.

import ./helpers/model { text_of }
import ./helpers/samples { each_sample }

test "the text is what a reader sees" {
  each_sample(sample => { expect sample.view.text() == text_of(sample.glyphs) })
}
