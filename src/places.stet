// The map from positions in the tree to its nodes.

type PlaceId = index of Places.all

// A node's first position, and which of its parent's children it is.
type Place { position: Int, parent: PlaceId?, child_index: Int }

// There's a place for each node, in document order. `open` is the node that a walk is inside.
pub type Places { all: List<Place>, open: PlaceId? }

pub fn Places.new() -> Places { Places { all: [], open: none } }

pub fn Places.enter(edit self, child_index: Int, position: Int) {
  @all.push(Place { position, parent: @open, child_index })
  @open = PlaceId.at(@all, @all.size - 1)
}

pub fn Places.leave(edit self) {
  open = @open else panic("a node is entered before it's left")
  @open = @all[open].parent
}

// A node's path and first position, and the first position of the node after it.
pub data Located { path: List<Int>, position: Int, next_position: Int? }

// Finds the node that holds a position, which mustn't be a block's edge.
pub fn Places.locate(self, position: Int) -> Located {
  next = @all.partition_point(place => place.position <= position)
  var path = List<Int>(), step: PlaceId? = PlaceId.at(@all, next - 1)
  while step is some(id) {
    path.push(@all[id].child_index)
    step = @all[id].parent
  }

  path.reverse()
  Located { path, position: @all[next - 1].position, next_position: @all.get(next)?.position }
}
