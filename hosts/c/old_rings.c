// Checks that the rings which a body already has don't slow the throws that make it grow.
// Usage: old_rings RINGS THROWS
#undef NDEBUG
#include "moons.h"
#include <assert.h>
#include <math.h>
#include <stdio.h>
#include <stdlib.h>
#include <time.h>

static void add(moons_System *system, moons_Launch launch) {
  assert(moons_System_add(system, &launch).kind == moons_IntOrRefusal_ok);
}

// Throws a loose world that's torn apart at once. They come from both sides, so the sun stays put.
static void add_ring(moons_System *system, double distance, int turn) {
  double side = turn % 2 ? -1 : 1;
  add(system, (moons_Launch){.mass = 1, .radius = 1e-6, .makeup = moons_Makeup_loose,
                             .position.x = side * distance, .velocity.y = side / sqrt(distance)});
}

// Returns the processor's seconds for the throws, after the sun has been given its rings.
static double time_throws(int rings, int throws) {
  moons_Launch sun = {.mass = 1000000000000, .radius = 0.005};
  moons_SystemOrRefusal made = moons_System_new(1e-12, &sun);
  assert(made.kind == moons_SystemOrRefusal_ok);
  moons_System *system = &made.ok;
  for (int i = 0; i < rings; i++) add_ring(system, 0.0052 + 0.0068 * i / rings, i);

  clock_t start = clock();
  for (int i = 0; i < throws; i++) add(system, (moons_Launch){.mass = 1, .radius = 1.5e-4});
  double seconds = (double)(clock() - start) / CLOCKS_PER_SEC;

  moons_BodyList bodies = moons_System_bodies(system);
  assert(bodies.size == 1);
  size_t left = bodies.data[0].rings.size;
  printf("%d throws over %d rings, which left %zu: %.3f s\n", throws, rings, left, seconds);
  assert(rings == 0 || (0 < left && left < (size_t)rings));
  moons_drop_BodyList(&bodies);
  moons_drop_System(system);
  return seconds;
}

int main(int argc, char **argv) {
  assert(argc == 3);
  int rings = atoi(argv[1]), throws = atoi(argv[2]);
  setvbuf(stdout, NULL, _IOLBF, 0);
  double bare = time_throws(0, throws);
  assert(time_throws(rings, throws) < 5 * bare);
}
