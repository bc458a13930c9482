// Times a day in which many worlds come and go, and checks that each is still accounted for. Then
// it times a long drag of a planet that has as many rings.
// Usage: long_day WORLDS
// Past about 280,000, the sun has grown so much that the snowballs would hit it, and make no rings.
#include "checked.h"
#include <stdio.h>
#include <stdlib.h>
#include <time.h>

#define SUN_MASS 1000000

// Returns the processor's seconds since the last call.
static double lap(void) {
  static clock_t last;
  clock_t start = last;
  last = clock();
  return (double)(last - start) / CLOCKS_PER_SEC;
}

static const moons_Launch pebble = {.mass = 1, .radius = 1e-4};
static const moons_Launch snowball = {
    .mass = 1, .radius = 1e-4, .makeup = moons_Makeup_loose, .position.x = 0.02, .velocity.y = 7};

// Drops `count` pebbles on the sun. With rings, every other one is a snowball that it tears apart.
static void spend_day(int count, bool has_rings) {
  moons_System system = new_system(1e-6, SUN_MASS);
  moons_Launch planet = {.mass = 3, .radius = 1e-4, .position = {1, 0, 0}, .velocity = {0, 1, 0}};

  // If it's loose, each step has to weigh the sun's globe without its rings.
  if (has_rings) planet.makeup = moons_Makeup_loose;
  add(&system, planet);

  lap();
  for (int id = 2; id < 2 + count; id++) {
    add(&system, has_rings && id % 2 ? snowball : pebble);
  }
  double throws = lap();

  for (int id = 2; id < 2 + count; id++) {
    moons_ReportOrRefusal report = moons_System_report(&system, id);
    assert(report.kind == moons_ReportOrRefusal_ok && report.ok.thrown_mass == 1);
    moons_Fate fate = report.ok.fate;
    if (has_rings && id % 2) {
      assert(fate.kind == moons_Fate_in_ring && fate.in_ring.holder == 0 && fate.in_ring.ring == id);
    } else {
      assert(fate.kind == moons_Fate_in_globe && fate.in_globe.holder == 0);
    }
  }
  double reports = lap();

  run(&system, 1000);
  double steps = lap();

  moons_ForecastOrRefusal forecast = moons_System_forecast(&system, 2, 1, 1000000);
  assert(forecast.kind == moons_ForecastOrRefusal_ok && forecast.ok.story.size == 0);
  moons_drop_Forecast(&forecast.ok);
  printf("%d worlds%s: throws %.3f s, reports %.3f s, steps %.3f s, a forecast %.3f s\n", count,
         has_rings ? ", half in rings" : "", throws, reports, steps, lap());

  // This is 3 seconds for 100,000 worlds.
  assert(throws + reports + steps < 3e-5 * count);

  moons_BodyList bodies = moons_System_bodies(&system);
  assert(bodies.size == 2 && bodies.data[0].mass == SUN_MASS + count);
  moons_drop_BodyList(&bodies);
  moons_drop_System(&system);
}

// Gives a planet `count` rings, and then moves it on as many frames.
static void drag_ringed_planet(int count) {
  moons_System system = new_system(1e-6, 1000 * SUN_MASS);
  moons_Launch planet = {.mass = SUN_MASS, .radius = 0.005, .position.z = 100};
  add(&system, planet);
  for (int i = 0; i < count; i++) {
    // They come from both sides, so the planet stays put.
    moons_Launch moon = snowball;
    moon.position.z = planet.position.z;
    if (i % 2) moon.position.x *= -1, moon.velocity.y *= -1;
    add(&system, moon);
  }

  lap();
  for (int frame = 0; frame < count; frame++) {
    planet.position.x += 0.001;
    moons_NothingOrRefusal moved =
        moons_System_put_down(&system, 1, &planet.position, &planet.velocity);
    assert(moved.kind == moons_NothingOrRefusal_ok);
  }
  double moves = lap();
  printf("%d moves of a planet with as many rings: %.3f s\n", count, moves);
  assert(moves < 3e-5 * count);

  moons_BodyList bodies = moons_System_bodies(&system);
  assert(bodies.size == 2 && bodies.data[1].rings.size == (size_t)count);
  moons_drop_BodyList(&bodies);
  moons_drop_System(&system);
}

int main(int argc, char **argv) {
  assert(argc == 2);
  int count = atoi(argv[1]);
  spend_day(count, false);
  spend_day(count, true);
  drag_ringed_planet(count);
}
