// Times a crowded system, and checks that its mass and its tree come through. Then it takes out
// all but the sun.
// Usage: crowd BODIES STEPS
#include "checked.h"
#include <math.h>
#include <stdio.h>
#include <stdlib.h>
#include <time.h>

#define SUN_MASS 1000000000

int main(int argc, char **argv) {
  assert(argc == 3);
  int count = atoi(argv[1]), steps = atoi(argv[2]);
  moons_System system = new_system(1e-9, SUN_MASS);

  int64_t mass = SUN_MASS;
  for (int i = 1; i < count; i++) {
    double distance = 1 + 2.0 * i / count, angle = 2.4 * i, speed = 1 / sqrt(distance);
    moons_Launch world = {
        .mass = 1 + i * 7919 % 100000,
        .radius = 0.002,
        .makeup = i % 2 ? moons_Makeup_loose : moons_Makeup_solid,
        .position = {distance * cos(angle), distance * sin(angle), 0},
        .velocity = {-speed * sin(angle), speed * cos(angle), 0.001 * sin(i)},
    };
    add(&system, world);
    mass += world.mass;
  }

  clock_t start = clock();
  moons_ProgressOrRefusal progress = moons_System_advance(&system, 1e9, steps);
  double seconds = (double)(clock() - start) / CLOCKS_PER_SEC;
  assert(progress.kind == moons_ProgressOrRefusal_ok && progress.ok == moons_Progress_out_of_steps);

  moons_BodyList bodies = moons_System_bodies(&system);
  moons_BranchList tree = moons_System_tree(&system);
  assert(tree.size == bodies.size);
  for (size_t row = 0; row < bodies.size; row++) {
    moons_Branch branch = tree.data[row];
    assert(branch.id == bodies.data[row].id);
    assert(!branch.parent_row.is_some || (size_t)branch.parent_row.value < row);
    assert(!branch.captor_row.is_some || (size_t)branch.captor_row.value < row);
    mass -= bodies.data[row].mass;
  }
  assert(mass == 0);
  printf("%d bodies, %zu left at time %.1f: %.1f us a step\n", count, bodies.size,
         moons_System_time(&system), 1e6 * seconds / steps);

  for (size_t row = 1; row < bodies.size; row++) {
    moons_IntOrRefusal removed = moons_System_remove(&system, bodies.data[row].id);
    assert(removed.kind == moons_IntOrRefusal_ok && removed.ok == bodies.data[row].mass);
  }
  assert(moons_System_mass(&system) == bodies.data[0].mass);

  moons_drop_BranchList(&tree);
  moons_drop_BodyList(&bodies);
  moons_drop_System(&system);
}
