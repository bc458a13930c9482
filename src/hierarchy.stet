// Works out what each point orbits at one moment. Points are listed heaviest first, and are named
// by their rows in that list.

import ./gravity { Point, Vector }
import ./orbit { Orbit }

// Says that there's no row, or one that comes before `row`. Links like that can't make a loop.
pub spec fn is_above(link: Size?, row: Int) -> Bool {
  if link is some(above) { above < row }
}

// Returns each point's parent, which is the lightest of the heavier points that holds it.
// `previous` has the parents of a moment ago, which say what travels with what.
pub fn find_parents(points: [Point], previous: [Size?]) -> List<Size?> {
  require previous.size == points.size
  proved require every row in 0..previous.size { is_above(previous[row], row) }
  claim result.size == points.size
  claim every row in 0..result.size { is_above(result[row], row) }

  survey = Survey {
    points,
    previous,
    households: households(points, previous),
    reaches_squared: reaches_squared(points),
  }

  List.filled_by(points.size, row => survey.parent_of(row))
}

type Survey {
  points: [Point],
  previous: [Size?],
  households: List<Point>,
  reaches_squared: List<F64>,
}
  where previous.size == points.size,
    households.size == points.size,
    reaches_squared.size == points.size
  claim every row in 0..@previous.size { is_above(@previous[row], row) }

fn Survey.parent_of(self, row: Size) -> Size? {
  require row < @points.size
  claim is_above(result, row)

  for host in reverse 0..row {
    if @holds(host, row) { return host }
  }

  none
}

// A host holds a point that's within its reach and too slow to leave. The point is judged together
// with its own moons, and the host with those that are nearer in. Otherwise the swing of a double
// planet or a double sun would look like an escape, once in every turn.
fn Survey.holds(self, host: Size, row: Size) -> Bool {
  require host < row < @points.size

  center = @points[host]
  satellite = @households[row]
  distance_squared = (satellite.position - center.position).length_squared()
  if distance_squared >= @reaches_squared[host] { return false }

  own_branch = @highest_below(host, row)
  var core = center
  for other in host + 1..@points.size {
    if other == own_branch or @previous[other] != host { continue }
    sibling = @households[other]
    if (sibling.position - center.position).length_squared() < distance_squared {
      core = core.joined(sibling)
    }
  }

  // The point may have been a sibling's moon until now, but it can't help to hold itself.
  if own_branch != row and @previous[own_branch] == host {
    rest = @households[own_branch].without(satellite)
    if (rest.position - center.position).length_squared() < distance_squared {
      core = core.joined(rest)
    }
  }

  Orbit(satellite, core).is_bound()
}

// Follows the previous parents up from `row`, and returns the last row that's below the host's.
fn Survey.highest_below(self, host: Size, row: Size) -> Size {
  require row < @points.size

  var at = row
  while @previous[at] is some(parent) and parent > host { at = parent }
  at
}

// Returns each point joined with all of its descendants.
fn households(points: [Point], parents: [Size?]) -> List<Point> {
  require parents.size == points.size
  proved require every row in 0..parents.size { is_above(parents[row], row) }

  var joined = copy points
  for row in reverse 0..points.size {
    if parents[row] is some(parent) { joined[parent] = joined[parent].joined(joined[row]) }
  }

  joined
}

// A point's reach is its Hill radius, beyond which some heavier point would pull a moon away from
// it. Nothing limits the heaviest's.
fn reaches_squared(points: [Point]) -> List<F64> {
  heft = points.map(point => point.pull.cbrt().powi(2))
  List.filled_by(points.size, row => {
    var nearest = F64.infinity()
    for rival in 0..row {
      distance_squared = (points[rival].position - points[row].position).length_squared()
      nearest = min(nearest, distance_squared / heft[rival])
    }

    nearest * heft[row] / cube_root_of_nine
  })
}

const cube_root_of_nine = 2.080083823051904
