import ./helpers/markup { view_of }

fn text_of(markup: Str) -> Text { view_of(markup).text() }

test "a phrase reads as one across inline elements" {
  expect text_of("The <b>qui</b>ck <a>brown <i>fox</i></a>") == "The quick brown fox"
}

test "a document with nothing to see has no text" {
  expect text_of(each("", " \n ", "<p></p><p> </p>", "<b></b><note>x</note>")) == ""
}

test "whitespace collapses, even across elements" {
  expect text_of("  a \t\n\u{c} b  ") == "a b"
  expect text_of("a <b> </b><i> b</i>") == "a b"
}

test "a no-break space is an ordinary character" {
  expect text_of("\u{a0}é\u{a0} \u{a0}") == "\u{a0}é\u{a0} \u{a0}"
}

test "one newline separates blocks, however many edges lie between them" {
  expect text_of("<p>a</p><p>b</p>") == "a\nb"
  expect text_of("<ul> <li> a </li> <li></li> <li><p>b</p></li> </ul>") == "a\nb"
  expect text_of("a<hr>b<a>c<p>d</p></a>e") == "a\nbc\nd\ne"
}

test "each line break is a newline, with no spaces beside it" {
  expect text_of("a <br> <br> b") == "a\n\nb"
  expect text_of("<br><p>a<br></p><p><br>b</p>") == "\n\na\n\n\nb"
}

test "a preformatted block keeps its whitespace at any depth" {
  expect text_of("a  <pre> b  <i>\tc </i><p> d</p></pre>  e") == "a\n b  \tc \n d\ne"
}

test "an image has a stand-in, and keeps the spaces on both sides of it" {
  expect text_of("a <img> b<img><img>") == "a [img] b[img][img]"
}

test "a hidden element or an empty stand-in leaves no trace" {
  expect text_of("a <note><p>x</p></note> b <spacer>y</spacer> c") == "a b c"
}
