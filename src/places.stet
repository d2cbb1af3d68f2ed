// The map from positions in the tree to its nodes.

import ./proofs/terms/paths { Address }

type PlaceId = index of Places.all

// A node's first position, and which of its parent's children it is.
type Place { position: Int, parent: PlaceId?, child_index: Int, path: ProofOnly<List<Int>> }

// There's a place for each node, in document order. `open` is the node that a walk is inside.
pub type Places { all: List<Place>, open: PlaceId? }
  claim if @open is some(open) { Int(open) < @all.size }
  claim every at, place in @all {
    if place.parent is some(parent) { Int(parent) < at }
  }
  claim every place in @all {
    place.path == path_of(@all, place.parent) + [place.child_index]
  }
  claim every later, place in @all {
    every earlier in 0..later { @all[earlier].position <= place.position }
  }

spec fn path_of(all: [Place], id: PlaceId?) -> [Int] {
  if id is some(found) and all.get(Int(found)) is some(place) { place.path } else { [] }
}

pub spec fn Places.open_path(self) -> [Int] { path_of(@all, @open) }

// No node begins after this position.
pub spec fn Places.ends_by(self, position: Int) -> Bool {
  every place in @all { place.position <= position }
}

// A position belongs to the last node that begins at or before it.
pub spec fn Places.address_of(self, position: Int) -> Address {
  place = @all.last_where(each => each.position <= position)
    else return Address { path: [], offset: 0 }
  Address { path: place.path, offset: position - place.position }
}

pub fn Places.new() -> Places { Places { all: [], open: none } }

pub fn Places.enter(edit self, child_index: Int, position: Int) {
  proved require @ends_by(position)
  claim @ends_by(position) and @open_path() == (old self).open_path() + [child_index]
  claim every other: Int {
    @address_of(other)
      == if other < position {
        (old self).address_of(other)
      } else {
        Address { path: @open_path(), offset: other - position }
      }
  }

  spec path = @open_path() + [child_index]
  @all.push(Place { position, parent: @open, child_index, path: proof_only(path) })
  @open = PlaceId.at(@all, @all.size - 1)
}

pub fn Places.leave(edit self) {
  claim (old self).open_path().size > 0
    and @open_path() == (old self).open_path()[..(old self).open_path().size - 1]

  open = @open else panic("a node is entered before it's left")
  @open = @all[open].parent
}

// A node's path and first position, and the first position of the node after it.
pub data Located { path: List<Int>, position: Int, next_position: Int? }

// Finds the node that holds a position, which mustn't be a block's edge.
pub fn Places.locate(self, position: Int) -> Located {
  claim if result.next_position is some(end) { position < end }
  claim every other: Int {
    if position <= other and (if result.next_position is some(end) { other < end }) {
      @address_of(other) == Address { path: result.path, offset: other - result.position }
    }
  }

  next = @all.partition_point(place => place.position <= position)
  var path = List<Int>(), step: PlaceId? = PlaceId.at(@all, next - 1)
  while step is some(id) {
    decreases if step is some(inner) { Int(inner) + 1 } else { 0 }
    invariant path_of(@all, step) + path.reversed() == @all[next - 1].path

    path.push(@all[id].child_index)
    step = @all[id].parent
  }

  path.reverse()
  Located { path, position: @all[next - 1].position, next_position: @all.get(next)?.position }
}
