// The library's calls as the C tests make them, where a refusal would be a failure.
#ifndef CHECKED_H
#define CHECKED_H

#undef NDEBUG
#include "moons.h"
#include <assert.h>

#define SUN_RADIUS 0.005

// The sun is at rest at the origin.
static inline moons_System new_system(double gravity_constant, int64_t sun_mass) {
  moons_Launch sun = {.mass = sun_mass, .radius = SUN_RADIUS};
  moons_SystemOrRefusal made = moons_System_new(gravity_constant, &sun);
  assert(made.kind == moons_SystemOrRefusal_ok);
  return made.ok;
}

static inline int64_t add(moons_System *system, moons_Launch launch) {
  moons_IntOrRefusal added = moons_System_add(system, &launch);
  assert(added.kind == moons_IntOrRefusal_ok);
  return added.ok;
}

static inline void run(moons_System *system, double duration) {
  moons_ProgressOrRefusal progress = moons_System_advance(system, duration, 1000000);
  assert(progress.kind == moons_ProgressOrRefusal_ok && progress.ok == moons_Progress_arrived);
}

#endif
