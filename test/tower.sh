#!/bin/sh
# Times the example tower. It has its own build, since it runs beside hosts.sh.
set -eu

out=dist/for-tower
stet build --lib c noise.stet -o $out
cc -O2 -Wall -Wextra -Werror -iquote $out hosts/c/tower.c $out/libnoise.a -pthread -lm -o $out/tower
$out/tower
