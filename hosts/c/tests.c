// Tests the library through its C interface.
#include "checked.h"
#include <math.h>
#include <stdio.h>
#include <string.h>

// The sun's pull is 1, so an orbit of radius 1 has speed 1.
#define SUN_MASS 1000000000
#define GRAVITY 1e-9

static const moons_Launch planet = {
    .mass = 1000, .radius = 1e-4, .position = {1, 0, 0}, .velocity = {0, 1, 0}};

static void test_a_duplicate_advances_on_its_own(void) {
  moons_System system = new_system(GRAVITY, SUN_MASS), ahead;
  assert(add(&system, planet) == 1);
  moons_System_duplicate(&system, &ahead);
  run(&ahead, M_PI);
  assert(moons_System_time(&ahead) == M_PI && moons_System_time(&system) == 0);
  moons_drop_System(&system);

  moons_BodyList bodies = moons_System_bodies(&ahead);
  assert(bodies.size == 2 && bodies.data[1].id == 1);
  assert(fabs(bodies.data[1].position.x + 1) < 1e-4);
  moons_drop_BodyList(&bodies);
  moons_drop_System(&ahead);
}

static void test_a_bad_throw_is_refused(void) {
  moons_System system = new_system(GRAVITY, SUN_MASS);
  moons_Launch wild = planet;
  wild.velocity.z = NAN;
  moons_IntOrRefusal added = moons_System_add(&system, &wild);
  assert(added.kind == moons_IntOrRefusal_failed && added.failed == moons_Refusal_bad_velocity);
  assert(moons_System_mass(&system) == SUN_MASS);

  const char *expected = "a speed must be at most 1e30";
  moons_Text why = moons_explain(added.failed);
  assert(why.size == strlen(expected) && memcmp(why.data, expected, why.size) == 0);
  moons_drop_Text(&why);
  moons_drop_System(&system);
}

static void test_a_world_is_taken_out_once(void) {
  moons_System system = new_system(GRAVITY, SUN_MASS);
  moons_IntOrRefusal removed = moons_System_remove(&system, add(&system, planet));
  assert(removed.kind == moons_IntOrRefusal_ok && removed.ok == planet.mass);
  assert(moons_System_mass(&system) == SUN_MASS);

  for (int64_t id = -1; id <= 2; id++) {
    removed = moons_System_remove(&system, id);
    assert(removed.kind == moons_IntOrRefusal_failed);
    assert(removed.failed == (id == 0 ? moons_Refusal_is_the_sun : moons_Refusal_not_listed));
  }
  assert(add(&system, planet) == 2);
  moons_drop_System(&system);
}

static void test_a_world_is_put_down_where_the_dome_says(void) {
  moons_System system = new_system(GRAVITY, SUN_MASS);
  int64_t id = add(&system, planet);
  run(&system, 1);
  moons_Vec3F64 position = {1, 2, 3}, velocity = {0.1, 0.2, 0.3}, wild = {0, 0, NAN};
  moons_NothingOrRefusal moved = moons_System_put_down(&system, id, &position, &velocity);
  assert(moved.kind == moons_NothingOrRefusal_ok);

  moved = moons_System_put_down(&system, id, &planet.position, &wild);
  assert(moved.kind == moons_NothingOrRefusal_failed && moved.failed == moons_Refusal_bad_velocity);

  moons_BodyList bodies = moons_System_bodies(&system);
  assert(bodies.size == 2 && bodies.data[1].id == id);
  assert(memcmp(&bodies.data[1].position, &position, sizeof position) == 0);
  assert(memcmp(&bodies.data[1].velocity, &velocity, sizeof velocity) == 0);
  moons_drop_BodyList(&bodies);
  moons_drop_System(&system);
}

static void test_only_an_id_that_was_given_out_can_be_asked_about(void) {
  moons_System system = new_system(GRAVITY, SUN_MASS);
  add(&system, planet);
  for (int64_t id = -1; id <= 2; id++) {
    bool is_given_out = id == 0 || id == 1;
    moons_ReportOrRefusal report = moons_System_report(&system, id);
    assert((report.kind == moons_ReportOrRefusal_ok) == is_given_out);
    assert(is_given_out || report.failed == moons_Refusal_never_given_out);

    moons_ForecastOrRefusal forecast = moons_System_forecast(&system, id, -1, 1);
    assert(forecast.kind == moons_ForecastOrRefusal_failed);
    assert(forecast.failed ==
           (is_given_out ? moons_Refusal_bad_duration : moons_Refusal_never_given_out));
  }
  moons_drop_System(&system);
}

int main(void) {
  test_a_duplicate_advances_on_its_own();
  test_a_bad_throw_is_refused();
  test_a_world_is_taken_out_once();
  test_a_world_is_put_down_where_the_dome_says();
  test_only_an_id_that_was_given_out_can_be_asked_about();
  puts("The C tests passed.");
}
