import /moons { System }
import /src/body { Launch }
import ./scenes {
  heavy_sun_planet, heavy_sun_moon, parent, run, heavy_sun_mass, heavy_sun_with, tiny_world,
}

// Checks the parents of bodies 0, 1 and so on, at many moments.
fn expect_lasting(edit system: System, duration: F64, parents: [Int?]) {
  for _ in 0..200 {
    expect List.filled_by(parents.size, id => parent(system, id)) == parents
    run(edit system, duration / 200.0)
  }
}

test "a moon's moon orbits the moon, which orbits the planet, which orbits the sun" {
  moon = heavy_sun_moon(10_000, 0.01)
  pebble = tiny_world(1, 1.0103, 0.0, 0.0, moon.velocity.y + (1e-5 / 3e-4).sqrt())
  var system = heavy_sun_with([pebble, moon, heavy_sun_planet()])
  expect_lasting(edit system, 0.3, [none, 2, 3, 0])

  // By now each moon has gone around, but the planet hasn't.
  expect system.tree().map(branch => branch.captor_row) == [none, none, 1, 2]
  system.settle()
  expect system.tree().map(branch => branch.captor_row) == [none, 0, 1, 2]
}

test "a planet holds only what's within its Hill radius and slow enough" {
  expect parent(heavy_sun_with([heavy_sun_planet(), heavy_sun_moon(1, 0.068, 0.0)]), 2) == 1
  expect parent(heavy_sun_with([heavy_sun_planet(), heavy_sun_moon(1, 0.071, 0.0)]), 2) == 0
  expect parent(heavy_sun_with([heavy_sun_planet(), heavy_sun_moon(1, 0.01, -1.41)]), 2) == 1
  expect parent(heavy_sun_with([heavy_sun_planet(), heavy_sun_moon(1, 0.01, -1.42)]), 2) == 0
  expect parent(heavy_sun_with([heavy_sun_planet(), heavy_sun_moon(1, 0.01, 1.42)]), 2) is none
}

test "a rogue planet keeps its moon" {
  var system =
    heavy_sun_with([tiny_world(1_000_000, 1.0, 0.0, 0.0, 3.0), tiny_world(1, 1.01, 0.0, 0.0, 3.3)])
  expect_lasting(edit system, 2.0, [none, none, 1])
}

test "twins that swing faster than the sun's escape speed still orbit the sun" {
  var system = heavy_sun_with([
    tiny_world(1_000_000, 0.9995, 0.0, 0.0, 0.293),
    tiny_world(1_000_000, 1.0005, 0.0, 0.0, 1.707),
  ])
  expect_lasting(edit system, 0.05, [none, 0, 1])
}

test "a planet of a double sun stays in the family" {
  var system = heavy_sun_with([
    tiny_world(heavy_sun_mass, 1.0, 0.0, 0.0, 1.414),
    tiny_world(1, 6.5, 0.0, 0.0, 1.284),
  ])
  expect_lasting(edit system, 70.0, [none, 0, 0])
}

test "a moon that outgrows its planet becomes the parent" {
  moon = heavy_sun_moon(600_000, 0.01)
  var system = heavy_sun_with([heavy_sun_planet(), moon])
  expect parent(system, 2) == 1
  _ = system.add(moon)
  expect parent(system, 1) == 2 and parent(system, 2) == 0
  expect system.tree().map(branch => branch.id) == [0, 2, 1]
}
