#!/bin/sh
# Builds the library for C, and runs the C programs against it, but for tower.sh's.
# It runs in the package's folder.
set -eu

stet build --lib c noise.stet -o dist/c

# Takes a program's name, and its folder if that isn't hosts/c.
compile() {
  cc -O2 -Wall -Wextra -Werror -iquote dist/c "${2:-hosts/c}/$1.c" dist/c/noise_try.c \
    dist/c/libnoise.a -pthread -lm -o "dist/$1"
}

compile interface_test
dist/interface_test

compile memory_test
dist/memory_test

compile demo
dist/demo > dist/demo.txt
diff hosts/c/demo.expected dist/demo.txt

# README.md's example has to run as it's shown.
shown() { awk -v fence='```'"$1" '$0 == "```" { on = 0 } on { print } $0 == fence { on = 1 }' README.md; }
shown c > dist/example.c
compile example dist
dist/example > dist/example.txt
shown text | diff - dist/example.txt

compile many_noises_test
dist/many_noises_test

compile night_test
dist/night_test
