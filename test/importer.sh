#!/bin/sh
# Adds the package to a new program, and releases that. A release proves parts of the package again
# with the program's own `display_of`, so it can fail even though the package's proofs pass.
set -eu

package=$PWD
folder=$(mktemp -d)
trap 'rm -rf "$folder"' EXIT
cd "$folder"
stet new importer tool empty
cd importer
stet add "$package" markup/plaintext

cat > src/main.stet <<'END'
import markup/plaintext { Display, Edit, Node, Range, Replacement, View, Wrapping }

// A tag is an index into a style sheet, and nothing proves that it's in range.
fn display_of(style: Int, sheet: List<Display>) -> Display { sheet[style] }

fn main() {
  sheet: List<Display> = [:block, :inline]
  document: List<Node<Int>> = [:element(0, [:text("a  b")])]
  view = View<Int>.new(document, display_of(_, sheet))
  range = Range { start: 2, end: 3 }
  Console.print(view.text())
  Console.print("{view.origins(range).map(origin => origin.path)}")
  Console.print(show(view.replace([Replacement { range, text: "c" }])))
  Console.print(show(view.wrap([Wrapping { range, tag: 1 }])))
  Console.print(show(view.apply([Edit { target: :point(2, :left), content: [:element(1, [])] }])))
  wrapped = View<Int>.new(view.wrap([Wrapping { range, tag: 1 }]), display_of(_, sheet))
  Console.print(show(wrapped.unwrap([Wrapping { range, tag: 1 }])))
  unwrap_equal_tag()
}

// This can't be a Map's key, and its `==` is hard to reason about.
type Value = number(F64) | list(List<Value>) | object(Map<Text, Value>)

fn value_display(_value: Value) -> Display { :inline }

// The two tags are equal, but not identical.
fn unwrap_equal_tag() {
  fields: List<(Text, Value)> = [("size", :number(1.5)), ("classes", :list([]))]
  own = Value.object(Map.of_pairs(fields))
  equal = Value.object(Map.of_pairs(fields.reversed()))
  view = View<Value>.new([:element(own, [:text("a")])], value_display)
  unwrapped = view.unwrap([Wrapping { range: Range { start: 0, end: 1 }, tag: equal }])
  Console.print("{unwrapped is [:text("a")]}")
}

fn show(nodes: [Node<Int>]) -> Text {
  nodes.map(node => match node {
    :text(text) => text
    :element(style, children) => "<{style}>{show(children)}</{style}>"
  }).join("")
}
END

stet release
out/main > printed
diff - printed <<'END'
a b
[[0, 0]]
<0>a  c</0>
<0>a  <1>b</1></0>
<0>a <1></1>b</0>
<0>a  b</0>
true
END
