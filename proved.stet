// This file is only here for its proofs. A generic function is proved for the types that it's used
// with, so these calls use a tag that can have any identity and any display. It can also have none,
// since an importer's `display_of` may panic, and their release has to prove the package with it.

import ./plaintext { Display, Edit, Node, Origin, Range, Reason, Replacement, View, Wrapping }
import ./src/tree { Styles }

import ./src/proofs/terms/reading { visible_text }
import ./src/proofs/terms/unwrapped { compare_soundly }

pub data AnyTag { id: Int, display: Display? }

fn display_of(tag: AnyTag) -> Display { tag.display else panic("the tag has a display") }

fn styles() -> Styles<AnyTag> { Styles { display_of } }

pub fn text_of(nodes: [Node<AnyTag>]) -> Text {
  claim terminates
  claim result == visible_text(nodes, styles())

  View<AnyTag>.new(nodes, display_of).text()
}

pub fn origins(nodes: [Node<AnyTag>], range: Range) -> List<Origin> {
  claim terminates

  View<AnyTag>.new(nodes, display_of).origins(range)
}

pub fn wrap(nodes: [Node<AnyTag>], requests: [Wrapping<AnyTag>]) -> List<Node<AnyTag>> {
  claim terminates
  claim if succeeds {
    visible_text(result, styles()) == visible_text(nodes, styles())
  }

  View<AnyTag>.new(nodes, display_of).wrap(requests)
}

pub fn unwrap(nodes: [Node<AnyTag>], requests: [Wrapping<AnyTag>]) -> List<Node<AnyTag>> {
  claim terminates
  claim if succeeds {
    visible_text(result, styles()) == visible_text(nodes, styles())
  }

  View<AnyTag>.new(nodes, display_of).unwrap(requests)
}

// So `unwrap`'s claims hold for every list of these tags.
pub proof fn any_tags_compare_soundly(tags: [AnyTag]) { claim compare_soundly(tags) }

pub fn replace(nodes: [Node<AnyTag>], replacements: [Replacement]) -> List<Node<AnyTag>> {
  claim terminates

  View<AnyTag>.new(nodes, display_of).replace(replacements)
}

pub fn apply(nodes: [Node<AnyTag>], edits: [Edit<AnyTag>]) -> List<Node<AnyTag>> {
  claim terminates

  View<AnyTag>.new(nodes, display_of).apply(edits)
}

pub fn refusal_to_apply(nodes: [Node<AnyTag>], request: Edit<AnyTag>) -> Reason? {
  claim terminates

  View<AnyTag>.new(nodes, display_of).refusal_to_apply(request)
}
