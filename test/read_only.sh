#!/bin/sh
# Checks that the built program, $PROGRAM, never writes into a replica by way of a link.
set -eu

expect_refusal() {
  code=0
  "$PROGRAM" a b c --recipe "$1" 2> err || code=$?
  [ "$code" = 2 ] || { echo "--recipe $1: expected exit code 2, but got $code"; exit 1; }
}

mkdir a b c
for replica in a b c; do echo image > $replica/f; done

ln -s a/f to_copy
ln -s a/new to_new_name
ln -s a to_replica
expect_refusal to_copy
expect_refusal to_new_name
expect_refusal to_replica/new

mv c/f moved
ln -s ../moved c/f
expect_refusal moved

mkdir other_disk b/night c/night
ln -s ../other_disk a/night
expect_refusal a/night/new
expect_refusal a/night/./new
expect_refusal "$PWD/a/night//new"
expect_refusal other_disk/new

: > empty
for replica in a b c; do ln -s ../empty $replica/to_empty; done
ln -s ../not_yet other_disk/to_nothing
expect_refusal empty
expect_refusal not_yet
[ ! -s empty ]
[ ! -e not_yet ]
rm a/to_empty b/to_empty c/to_empty other_disk/to_nothing

# This link's path fits in Linux's 4,095 bytes from here, but not from /.
deep=$(printf '%0254d/' $(seq 16))
for replica in a b c; do mkdir -p "$replica/$deep"; done
ln -s "$PWD/empty" "a/${deep}to_empty"
expect_refusal empty
[ ! -s empty ]
rm "a/${deep}to_empty"

# A path that only passes through a replica is fine.
"$PROGRAM" a b c --recipe a/../recipe > report

diff -r a b
diff -r a c
