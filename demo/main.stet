// Renames a product in a small page, and then highlights a phrase. Both cross element boundaries.

import plaintext { Display, Node, Range, Replacement, View, Wrapping }

// The tags are the program's own. The package only asks how each one is displayed.
type Tag = paragraph | bold | link(Text) | image(Text) | highlight

fn display_of(tag: Tag) -> Display {
  match tag {
    :paragraph => :block
    :bold | :link(_) | :highlight => :inline
    :image(description) => :stand_in("[{description}]")
  }
}

fn page() -> List<Node<Tag>> {
  [
    :element(:paragraph, [
      :text("Try "),
      :element(:bold, [:text("the Acme ")]),
      :element(:link("/shop"), [:text("  Kettle today")]),
      :text(" "),
      :element(:image("steam"), []),
    ]),
    :element(:paragraph, [:text("Made by Acme")]),
    :element(:paragraph, [:text("Kettle descaler is sold separately.")]),
  ]
}

// Any search will do, as long as it gives byte offsets. This one takes a newline for a space.
fn find_all(text: Str, phrase: Str) -> List<Range> {
  require not phrase.is_empty()

  one_line = text.replace("\n", " ")
  var ranges = List<Range>(), searched = 0
  while one_line[searched..].find_bytes(phrase) is some(skipped) {
    start = searched + skipped
    searched = start + phrase.size
    ranges.push(Range { start, end: searched })
  }

  ranges
}

fn main() {
  view = View<Tag>.new(page(), display_of)
  Console.print("{view.text()}\n")

  var replacements = List<Replacement>()
  for range in find_all(view.text(), "Acme Kettle") {
    paths = view.origins(range).map(origin => origin.path)
    if view.refusal_to_replace(range) is some(reason) {
      Console.print("Leaving the match in nodes {paths}, which {reason.explanation}")
    } else {
      Console.print("Replacing the match in nodes {paths}")
      replacements.push(Replacement { range, text: "QuickBoil" })
    }
  }

  // A replacement changes the text, so the next search needs a new view.
  renamed = View<Tag>.new(view.replace(replacements), display_of)
  found = find_all(renamed.text(), "Try the QuickBoil")
  highlighted = renamed.wrap(found.map(range => Wrapping { range, tag: Tag.highlight }))

  Console.print("")
  for node in highlighted { Console.print(html_of(node)) }
}

fn html_of(node: Node<Tag>) -> Text {
  match node {
    :text(text) => escaped(text)
    :element(tag, children) => {
      inner = children.map(html_of).join("")
      match tag {
        :paragraph => "<p>{inner}</p>"
        :bold => "<b>{inner}</b>"
        :link(target) => "<a href=\"{escaped(target)}\">{inner}</a>"
        :image(description) => "<img alt=\"{escaped(description)}\">"
        :highlight => "<mark>{inner}</mark>"
      }
    }
  }
}

fn escaped(text: Str) -> Text {
  var html = ""
  html.add_html_escaped(text)
  html
}
