import /moons { System }
import /src/body { Launch }
import ./scenes { captor, drop_on, expect_timed_story, globe, light_sun_with, parent, run, story }

// Expects these to be both the parents and the captors of bodies 0, 1 and so on.
fn expect_captors(system: System, captors: [Int?]) {
  expect List.filled_by(captors.size, id => parent(system, id)) == captors
  expect List.filled_by(captors.size, id => captor(system, id)) == captors
}

test "twin suns swap places and back, and only the pebbles' crashes are told" {
  var system = light_sun_with([
    Launch { ..globe(1_000_000, 0.2, 0.0, 0.0, 3.162), radius: 0.005 },
    globe(1, 2.1, 0.0, 0.0, 2.581),
    globe(1, -0.03, 0.0, 0.0, -5.774),
  ])

  system.settle()
  drop_on(edit system, 1, 1)
  expect_captors(system, [1, none, 1, 0])
  run(edit system, 15.0)
  expect story(edit system) == ["4 merged_into 1"]

  // Of equal suns, the older counts as the heavier.
  drop_on(edit system, 0, 1)
  expect_captors(system, [none, 0, 0, 0])
  run(edit system, 15.0)
  expect story(edit system) == ["5 merged_into 0"]
}

fn twin_planets() -> System {
  light_sun_with([globe(1000, 1.0, 0.0, 0.0, 0.776), globe(1000, 1.01, 0.0, 0.0, 1.223)])
}

test "twin planets swap places, and only the pebble's crash is told" {
  var system = twin_planets()
  system.settle()
  drop_on(edit system, 2, 1)
  expect_captors(system, [none, 2, 0])
  run(edit system, 10.0)
  expect story(edit system) == ["3 merged_into 2"]
}

test "twins that nothing has captured have no places to swap" {
  var system = twin_planets()
  drop_on(edit system, 2, 1)
  run(edit system, 10.0)
  expect_timed_story(edit system, [
    ("3 merged_into 2", 0.0),
    ("1 captured_by 2", 0.14),
    ("2 captured_by 0", 6.34),
  ])
}
