// A small dome with no projector. Visitors throw six worlds into a solar system, and one takes a
// second go. It prints what the presenter would say. Lengths are in AU, times in years, and masses
// in units of 1e18 kg.
#include "moons.h"
#include <inttypes.h>
#include <math.h>
#include <stdio.h>
#include <stdlib.h>

#define SUN_MASS 1988470000000
#define GRAVITY (4 * M_PI * M_PI / SUN_MASS)
#define KM (1 / 149597870.7)
#define DAY (1 / 365.25)
#define STEPS_PER_FRAME 2000
#define STEPS_PER_FORECAST 100000
#define YEARS_PER_VISITOR 2

// A world is thrown from `distance` beyond the body `near`. Its speeds are relative to that body, in
// multiples of the speed of a circular orbit there.
typedef struct {
  const char *name;
  int64_t mass;
  double radius;
  moons_Makeup makeup;
  int64_t near;
  double distance, outward, sideways;
} World;

// Ids are given out in order, so each is an index into `worlds`.
enum { SUN, EARTH, MOON, JUPITER, SATURN, FIRST_VISITOR, BULLET = FIRST_VISITOR + 4 };

static const World worlds[] = {
    {"the Sun", SUN_MASS, 695700 * KM, moons_Makeup_solid, SUN, 0, 0, 0},
    {"Earth", 5972000, 6371 * KM, moons_Makeup_solid, SUN, 1, 0, 1},
    {"the Moon", 73460, 1737 * KM, moons_Makeup_solid, EARTH, 384400 * KM, 0, 1},
    {"Jupiter", 1898000000, 69911 * KM, moons_Makeup_solid, SUN, 5.2, 0, 1},
    {"Saturn", 568300000, 58232 * KM, moons_Makeup_solid, SUN, 9.58, 0, 1},
    {"Marble", 50000, 1600 * KM, moons_Makeup_solid, JUPITER, 5e6 * KM, 0, 0.9},
    {"Snowball", 40, 210 * KM, moons_Makeup_loose, SATURN, 2e6 * KM, 0, 0.29},
    {"Brick", 900, 400 * KM, moons_Makeup_solid, JUPITER, 2e7 * KM, -0.5, 0},
    {"Bully", 9000000, 7500 * KM, moons_Makeup_solid, EARTH, 3e6 * KM, -3, 0.6},
    {"Bullet", 2000, 500 * KM, moons_Makeup_solid, SUN, 3, 2, 2},
    {"Gnat", 70, 170 * KM, moons_Makeup_solid, EARTH, 8000 * KM, 0, 1},
};

enum { WORLD_COUNT = sizeof worlds / sizeof *worlds };

static const char *const phrases[] = {
    [moons_Happening_merged_into] = "crashes into",
    [moons_Happening_torn_into_ring_of] = "is torn into a ring around",
    [moons_Happening_captured_by] = "is captured by",
    [moons_Happening_escaped_from] = "escapes from",
    [moons_Happening_left_system_of] = "says goodbye to",
};

static void give_up(moons_Refusal refusal) {
  moons_Text why = moons_explain(refusal);
  fprintf(stderr, "dome: %.*s\n", (int)why.size, why.data);
  exit(1);
}

static moons_Launch aim(const moons_System *system, const World *world) {
  moons_Launch launch = {.mass = world->mass, .radius = world->radius, .makeup = world->makeup};
  moons_BodyList bodies = moons_System_bodies(system);
  for (size_t row = 0; row < bodies.size; row++) {
    const moons_Body *near = &bodies.data[row];
    if (near->id != world->near) continue;
    double speed = sqrt(GRAVITY * (double)(near->mass + world->mass) / world->distance);
    launch.position = near->position;
    launch.position.x += world->distance;
    launch.velocity = near->velocity;
    launch.velocity.x += world->outward * speed;
    launch.velocity.y += world->sideways * speed;
  }
  moons_drop_BodyList(&bodies);
  return launch;
}

static void throw_in(moons_System *system, const World *world) {
  moons_Launch launch = aim(system, world);
  moons_IntOrRefusal added = moons_System_add(system, &launch);
  if (added.kind == moons_IntOrRefusal_failed) give_up(added.failed);
}

// Picks a world up, wherever it has got to, and puts it down in a circular orbit of the sun.
static void put_in_orbit(moons_System *system, int64_t id, double distance) {
  World again = {.mass = worlds[id].mass, .near = SUN, .distance = distance, .sideways = 1};
  moons_Launch launch = aim(system, &again);
  moons_NothingOrRefusal moved =
      moons_System_put_down(system, id, &launch.position, &launch.velocity);
  if (moved.kind == moons_NothingOrRefusal_failed) give_up(moved.failed);
}

// A refusal is harmless here. It means that the world is already gone, or has swallowed the sun.
static void take_out(moons_System *system, int64_t id) {
  moons_IntOrRefusal removed = moons_System_remove(system, id);
  if (removed.kind == moons_IntOrRefusal_failed) return;
  printf("%s slows the show, so it's taken out, with its mass of %" PRId64 ".\n", worlds[id].name,
         removed.ok);
}

static void print_events(moons_EventList events, int depth) {
  for (size_t i = 0; i < events.size; i++) {
    const moons_Event *event = &events.data[i];
    printf("%*sday %4.0f: %s %s %s\n", 2 * depth, "", event->time / DAY, worlds[event->body].name,
           phrases[event->what], worlds[event->other].name);
  }
}

static void print_standing(moons_Standing standing) {
  if (standing.has_left) printf("has left the system, and ");
  if (!standing.parent.is_some) {
    puts("orbits nothing.");
    return;
  }

  moons_Ellipse orbit = standing.orbit.value;
  printf("goes around %s every %.1f days, at %.3g to %.3g million km.\n",
         worlds[standing.parent.value].name, orbit.period / DAY, orbit.nearest / KM / 1e6,
         orbit.farthest / KM / 1e6);
}

// Ends a sentence that began with a world's name.
static void print_fate(moons_Fate fate) {
  switch (fate.kind) {
  case moons_Fate_still_a_world:
    print_standing(fate.still_a_world);
    break;
  case moons_Fate_in_globe:
    printf("was a world until day %.0f, and is part of %s.\n", fate.in_globe.unlisted_since / DAY,
           worlds[fate.in_globe.holder].name);
    break;
  case moons_Fate_in_ring:
    printf("was a world until day %.0f, and is in the ring that %s made around %s.\n",
           fate.in_ring.unlisted_since / DAY, worlds[fate.in_ring.ring].name,
           worlds[fate.in_ring.holder].name);
    break;
  case moons_Fate_taken_out:
    printf("was a world until day %.0f, and has been taken out.\n",
           fate.taken_out.unlisted_since / DAY);
    break;
  }
}

static void print_forecast(const moons_System *system, int64_t id) {
  moons_ForecastOrRefusal told =
      moons_System_forecast(system, id, YEARS_PER_VISITOR, STEPS_PER_FORECAST);
  if (told.kind == moons_ForecastOrRefusal_failed) give_up(told.failed);
  printf("  The forecast %s day %.0f:\n",
         told.ok.progress == moons_Progress_arrived ? "up to" : "only reaches", told.ok.time / DAY);
  print_events(told.ok.story, 2);
  printf("    By then, %s ", worlds[id].name);
  print_fate(told.ok.report.fate);
  moons_drop_Forecast(&told.ok);
}

static void print_report(const moons_System *system, int64_t id) {
  moons_ReportOrRefusal report = moons_System_report(system, id);
  if (report.kind == moons_ReportOrRefusal_failed) give_up(report.failed);
  printf("  %s, thrown in with mass %" PRId64 ", ", worlds[id].name, report.ok.thrown_mass);
  print_fate(report.ok.fate);
}

// One frame shows a day, or less if that would take too many steps.
static moons_Progress show_frame(moons_System *system) {
  moons_ProgressOrRefusal progress = moons_System_advance(system, DAY, STEPS_PER_FRAME);
  if (progress.kind == moons_ProgressOrRefusal_failed) give_up(progress.failed);

  // A real dome would draw moons_System_bodies(system) here.

  moons_EventList events = moons_System_take_events(system);
  print_events(events, 1);
  moons_drop_EventList(&events);
  return progress.ok;
}

static void show_turn(moons_System *system, int64_t id) {
  print_forecast(system, id);
  double until = moons_System_time(system) + YEARS_PER_VISITOR;
  while (moons_System_time(system) < until) {
    if (show_frame(system) == moons_Progress_out_of_steps) take_out(system, id);
  }
}

static void print_branch(moons_BodyList bodies, moons_BranchList tree, size_t row, int depth) {
  const moons_Body *body = &bodies.data[row];
  printf("%*s%s", 2 * depth, "", worlds[body->id].name);
  for (size_t i = 0; i < body->rings.size; i++) {
    const moons_Ring *ring = &body->rings.data[i];
    printf(", with %s as a ring from %.0f to %.0f km", worlds[ring->moon].name,
           ring->inner_radius / KM, ring->outer_radius / KM);
  }
  puts("");

  for (size_t child = row + 1; child < tree.size; child++) {
    moons_IntOrNone parent = tree.data[child].parent_row;
    if (parent.is_some && (size_t)parent.value == row) print_branch(bodies, tree, child, depth + 1);
  }
}

static void print_tree(const moons_System *system) {
  moons_BodyList bodies = moons_System_bodies(system);
  moons_BranchList tree = moons_System_tree(system);
  for (size_t row = 0; row < tree.size; row++) {
    if (!tree.data[row].parent_row.is_some) print_branch(bodies, tree, row, 1);
  }
  moons_drop_BranchList(&tree);
  moons_drop_BodyList(&bodies);
}

int main(void) {
  moons_Launch sun = {.mass = worlds[SUN].mass, .radius = worlds[SUN].radius};
  moons_SystemOrRefusal made = moons_System_new(GRAVITY, &sun);
  if (made.kind == moons_SystemOrRefusal_failed) give_up(made.failed);
  moons_System *system = &made.ok;
  for (int id = EARTH; id < FIRST_VISITOR; id++) throw_in(system, &worlds[id]);
  moons_System_settle(system);

  for (int id = FIRST_VISITOR; id < WORLD_COUNT; id++) {
    printf("A visitor throws %s near %s.\n", worlds[id].name, worlds[worlds[id].near].name);
    throw_in(system, &worlds[id]);
    show_turn(system, id);
  }

  printf("A visitor takes a second go, and puts %s down where Mars would be.\n",
         worlds[BULLET].name);
  put_in_orbit(system, BULLET, 1.52);
  show_turn(system, BULLET);

  puts("The family tree:");
  print_tree(system);
  printf("The total mass is %" PRId64 ".\n", moons_System_mass(system));
  puts("What became of each visitor's world:");
  for (int id = FIRST_VISITOR; id < WORLD_COUNT; id++) print_report(system, id);
  moons_drop_System(system);
}
