// Checks that the rings which a body already has don't slow the throws that make it grow.
// Usage: old_rings RINGS THROWS
#include "checked.h"
#include <math.h>
#include <stdio.h>
#include <stdlib.h>
#include <time.h>

// Throws a loose world that's torn apart at once. They come from both sides, so the sun stays put.
static void add_ring(moons_System *system, double distance, int turn) {
  double side = turn % 2 ? -1 : 1;
  add(system, (moons_Launch){.mass = 1, .radius = 1e-6, .makeup = moons_Makeup_loose,
                             .position.x = side * distance, .velocity.y = side / sqrt(distance)});
}

typedef struct {
  const char *name;
  // Each old ring is this many places farther out than the last, wrapping around.
  int64_t stride;
  // Each pebble comes with a new ring that skims the sun, and so is soon covered.
  bool has_new_rings;
} Scene;

static const Scene scenes[] = {
    {"oldest innermost", 1, false},
    {"newest innermost", -1, false},
    {"scattered", 7919, false},
    {"scattered, with new ones", 7919, true},
};

// Returns the processor's seconds for the throws, after the sun has been given its rings.
static double time_throws(Scene scene, int rings, int throws) {
  moons_System system = new_system(1e-12, 1000000000000);
  moons_Launch pebble = {.mass = 1, .radius = 1.5e-4};
  for (int i = 0; i < rings; i++) {
    int64_t place = (rings + i * scene.stride) % rings;
    add_ring(&system, 0.0052 + 0.0068 * place / rings, i);
  }

  clock_t start = clock();
  for (int i = 0; i < throws; i++) {
    if (scene.has_new_rings)
      add_ring(&system, 1.001 * cbrt(pow(SUN_RADIUS, 3) + i * pow(pebble.radius, 3)), i);
    add(&system, pebble);
  }
  double seconds = (double)(clock() - start) / CLOCKS_PER_SEC;

  // The sun has to have grown over some of the rings, but not all.
  moons_BodyList bodies = moons_System_bodies(&system);
  size_t left = bodies.data[0].rings.size;
  assert(bodies.size == 1 && (rings == 0 || (0 < left && left < (size_t)rings)));
  moons_drop_BodyList(&bodies);
  moons_drop_System(&system);
  return seconds;
}

int main(int argc, char **argv) {
  assert(argc == 3);
  int rings = atoi(argv[1]), throws = atoi(argv[2]), slow_scenes = 0;
  for (size_t i = 0; i < sizeof scenes / sizeof *scenes; i++) {
    double bare = time_throws(scenes[i], 0, throws), ringed = time_throws(scenes[i], rings, throws);
    printf("%d throws over %d rings, %s: %.3f s, against %.3f s over none\n", throws, rings,
           scenes[i].name, ringed, bare);
    if (ringed > 5 * bare) slow_scenes++;
  }
  fflush(stdout);
  assert(slow_scenes == 0);
}
