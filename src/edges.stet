// Finds the rings that a growing body has covered, without going through its others.

import ./body { Ring }

// A ring's outer edge, and its place in its body's list.
type Edge { radius: F64, slot: Size }

pub type Edges { heap: Heap<Edge> }

spec fn Edges.count(self, slot: Int) -> Int { @heap.items().count(edge => edge.slot == slot) }

// Says that there's one edge for each of these rings that isn't empty, and no other.
pub spec fn Edges.lists(self, rings: [Ring]) -> Bool {
  opaque

  every slot: Size {
    @count(slot) == if slot < rings.size and not rings[slot].is_empty() { 1 } else { 0 }
  }
}

pub fn Edges.new() -> Edges { Edges { heap: Heap() } }

pub fn Edges.of(rings: [Ring]) -> Edges {
  proved require every ring in rings { not ring.is_empty() }
  claim result.lists(rings)

  var edges = Edges()
  for slot, ring in rings { edges.add(ring, slot) }

  edges
}

pub fn Edges.add(edit self, ring: Ring, slot: Size) {
  claim every each: Size {
    @count(each) == (old self).count(each) + if each == slot { 1 } else { 0 }
  }

  @heap.push(Edge { radius: ring.outer_radius, slot }, is_inside)
}

// Takes out the innermost edge if it's within this radius, and returns its ring's place.
pub fn Edges.take_within(edit self, radius: F64) -> Size? {
  claim every each: Size {
    @count(each) == (old self).count(each) - if result == each { 1 } else { 0 }
  }

  claim if result is some(slot) { (old self).count(slot) > 0 and @size() < (old self).size() }

  if @least() > radius { return none }
  @heap.pop(is_inside)?.slot
}

fn Edges.least(self) -> F64 { @heap.peek()?.radius else F64.infinity() }

pub fn Edges.size(self) -> Size { @heap.size }

fn is_inside(a: Edge, b: Edge) -> Bool { a.radius < b.radius }
