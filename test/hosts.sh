#!/bin/sh
# Builds the library for C, and runs the C programs against it, but for tower.sh's.
# It runs in the package's folder.
set -eu

stet build --lib c noise.stet -o dist/c

compile() {
  cc -O2 -Wall -Wextra -Werror -iquote dist/c "hosts/c/$1.c" dist/c/noise_try.c \
    dist/c/libnoise.a -pthread -lm -o "dist/$1"
}

compile interface_test
dist/interface_test

compile memory_test
dist/memory_test

compile demo
dist/demo > dist/demo.txt
diff hosts/c/demo.expected dist/demo.txt

compile many_noises_test
dist/many_noises_test

compile night_test
dist/night_test
