// Works out what each point orbits at one moment. Points are listed heaviest first, and are named
// by their rows in that list.

import ./gravity { Point }
import ./orbit { Orbit }

// Says that there's no row, or one that comes before `row`. Links like that can't make a loop.
pub spec fn is_above(link: Size?, row: Int) -> Bool {
  if link is some(above) { above < row }
}

// Returns each point's parent, which is the lightest of the heavier points that holds it, and the
// orbit by which it's held.
//
// A host holds a point that's within its reach and too slow to leave. The point is judged together
// with its own moons, and the host with those that are nearer in. Otherwise the swing of a double
// planet or a double sun would look like an escape, once in every turn. So the lightest host goes
// first, and each works outward.
pub fn find_parents(points: [Point]) -> Bonds {
  claim result.parents.size == points.size and result.orbits.size == points.size
  claim every row in 0..points.size { is_above(result.parents[row], row) }

  reaches = reaches_squared(points)
  var parents: List<Size?> = List.filled(points.size, none)
  var orbits: List<Orbit?> = List.filled(points.size, none)

  // Each point, joined with all the descendants that it's been found to have.
  var households = copy points
  for host in reverse 0..points.size {
    var nearby = List<Neighbor>()
    for row in host + 1..points.size {
      invariant every neighbor in nearby { host < neighbor.row < points.size }

      distance_squared = (households[row].position - points[host].position).length_squared()
      if parents[row] is none and distance_squared < reaches[host] {
        nearby.push(Neighbor { row, distance_squared })
      }
    }

    nearby.sort_by(neighbor => neighbor.distance_squared)
    for Neighbor { row, .. } in nearby {
      orbit = Orbit(households[row], households[host])
      if orbit.is_bound() {
        parents[row] = host
        orbits[row] = orbit
        households[host] = households[host].joined(households[row])
      }
    }
  }

  Bonds { parents, orbits }
}

pub data Bonds { parents: List<Size?>, orbits: List<Orbit?> }

type Neighbor { row: Size, distance_squared: F64 }

// A point's reach is its Hill radius, beyond which some heavier point would pull a moon away from
// it. Nothing limits the heaviest's.
fn reaches_squared(points: [Point]) -> List<F64> {
  heft = points.map(point => point.pull.cbrt().powi(2))
  List.filled_by(points.size, row => {
    var nearest = F64.infinity()
    for rival in 0..row {
      distance_squared = (points[rival].position - points[row].position).length_squared()
      nearest = min(nearest, distance_squared / heft[rival])
    }

    nearest * heft[row] / cube_root_of_nine
  })
}

const cube_root_of_nine = 2.080083823051904
