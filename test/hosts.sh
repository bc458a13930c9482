#!/bin/sh
# Builds the library for C, and runs its C callers. It runs in the package's folder.
set -eu

stet build --lib c moons.stet -o dist/c

compile() {
  cc -O2 -Wall -Wextra -Werror -iquote dist/c "hosts/c/$1.c" dist/c/libmoons.a -pthread -lm -o "dist/$1"
}

compile tests
dist/tests

compile dome
dist/dome > dist/dome.txt
diff hosts/c/dome.txt dist/dome.txt

compile crowd
dist/crowd 300 1000

compile long_day
dist/long_day 100000

compile old_rings
dist/old_rings 50000 100000
