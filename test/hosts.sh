#!/bin/sh
# Builds the library for C, and runs its C callers. It runs in the package's folder.
set -eu

stet build --lib c moons.stet -o dist/c

# Compiles a program that's in hosts/c/, or in the folder that's given after its name.
compile() {
  cc -O2 -Wall -Wextra -Werror -iquote dist/c "${2:-hosts/c}/$1.c" dist/c/libmoons.a -pthread -lm -o "dist/$1"
}

# Prints README.md's block of code in this language.
readme_block() {
  sed -n '/^```'"$1"'$/,/^```$/p' README.md | sed '1d;$d'
}

readme_block c > dist/show.c
compile show dist
dist/show > dist/show.txt
readme_block text | diff - dist/show.txt

compile tests
dist/tests

compile dome
dist/dome > dist/dome.txt
diff hosts/c/dome.txt dist/dome.txt

compile crowd
dist/crowd 300 1000

compile long_day
dist/long_day 100000

compile old_rings
dist/old_rings 50000 100000
