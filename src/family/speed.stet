// Tests whether a body is fast enough to leave the system. Escapes and goodbyes both ask this.

part of family

// Says that the tree with this root is too fast for the whole of another tree to hold. A body can
// be too fast for each host in turn, and so have no parent, while together they still hold it.
fn Family.outruns(self, root: Size, other_root: Size, points: [Point]) -> Bool {
  require points.size == @members.size, root < points.size, other_root < points.size

  (leaver, other) = (@lump(root, points), @lump(other_root, points))
  var potential = 0.0
  for row, point in points {
    if @root_of(row) == other_root {
      potential += point.pull / (point.position - leaver.position).length()
    }
  }

  speed_squared = (leaver.velocity - other.velocity).length_squared()
  speed_squared >= 2.0 * potential * (1.0 + leaver.pull / other.pull)
}

// Returns one point that stands for the tree with this root.
fn Family.lump(self, root: Size, points: [Point]) -> Point {
  require points.size == @members.size, root < points.size

  var whole = points[root]
  for row in root + 1..points.size {
    if @root_of(row) == root { whole = whole.joined(points[row]) }
  }

  whole
}
