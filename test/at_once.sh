#!/bin/sh
# Runs two of $PROGRAM's rebuilds at once. strace only holds up some calls, to fix the timing.
set -eu

strace -o /dev/null true || { echo "skipped, since strace can't be run"; exit 0; }

# rebuild_slowly CALL ARGUMENT...
rebuild_slowly() {
  call=$1
  shift
  timeout 30 strace -f -o /dev/null -e "inject=$call:delay_enter=1s" "$PROGRAM" rebuild recipe "$@"
}

mkdir -p a/night new/night
echo dark > a/dark
echo m31 > a/night/m31
cp -r a b
cp -r a c
"$PROGRAM" a b c --recipe recipe > /dev/null

echo "One folder is in the other:"
rebuild_slowly renameat2:when=2 new &
sleep 0.5
code=0
rebuild_slowly renameat2 new/night || code=$?
wait $!
cp -r a both
cp -r a/. both/night
diff -r both new
[ "$code" = 0 ]

echo "Each one's FOLDER is the other's FOLDER2:"
rebuild_slowly flock:when=2 x --salvage y &
rebuild_slowly flock:when=2 y --salvage x || code=$?
wait $!
diff -r a x
diff -r a y
[ "$code" = 0 ]
