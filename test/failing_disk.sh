#!/bin/sh
# Rebuilds with $PROGRAM while strace fails calls on one replica.
set -eu

strace -o /dev/null true || { echo "skipped, since strace can't be run"; exit 0; }

# expect_rebuild EXIT_CODE FAILING_PATH FAULT ARGUMENT...
expect_rebuild() {
  expected=$1 path=$2 fault=$3 code=0
  shift 3
  rm -rf new
  strace -f -o calls -P "$PWD/$path" -e "inject=$fault" "$PROGRAM" rebuild recipe "$@" > out 2>&1 ||
    code=$?
  [ "$code" = "$expected" ] || { echo "$path, $fault, $*: exit code $code"; cat out; exit 1; }
  grep -q INJECTED calls
  [ "$code" = 2 ] || diff -r b new
}

mkdir a
head -c 3000000 /dev/urandom > a/f
for copy in b c clone; do cp -r a $copy; done
ln -s clone link
"$PROGRAM" a b c --recipe recipe > /dev/null

for error in EIO ENODEV ESTALE ENOTCONN EACCES; do
  fault=openat2:error=$error
  expect_rebuild 0 a/ $fault new --at a=clone
  expect_rebuild 1 a/ $fault new
  grep -qx 'failed       a: 1 file' out
  for place in "$PWD/clone" "$PWD/link/"; do
    expect_rebuild 1 clone/ $fault new --at "a=$place"
    grep -qx 'failed       a: 1 file' out
  done

  expect_rebuild 2 a/ $fault a/night/new --at a=clone
  grep -q 'a/night/new overlaps a$' out
  expect_rebuild 2 clone/ $fault new --salvage link/parts --at "a=$PWD/clone"
  grep -q 'link/parts overlaps .*/clone$' out
done

expect_rebuild 0 a/ openat2:error=EIO:when=4 new --at a=clone

# The first MiB fails, and then its first block.
expect_rebuild 1 a/f read,pread64,preadv,preadv2:error=EIO new
reads=$(grep -c INJECTED calls)
[ "$reads" = 2 ] || { echo "$reads reads failed, where 2 would do"; exit 1; }

diff -r a b
diff -r clone b
