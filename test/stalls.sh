#!/bin/sh
# Checks that $PROGRAM's main thread never waits for a copy's bytes, since no time limit could end
# that wait. A simulated disk can't show which thread reads.
set -eu

strace -o /dev/null true || { echo "skipped, since strace can't be run"; exit 0; }

mkdir a b c
for replica in a b c; do echo image > $replica/f; done

# Without -f, this only sees the main thread. EAGAIN tells it that the bytes aren't cached.
code=0
strace -o reads -P "$PWD/a/f" -e trace=read,pread64,preadv,preadv2 -e inject=preadv2:error=EAGAIN \
  "$PROGRAM" a b c --recipe recipe > report || code=$?

if grep read reads | grep -v RWF_NOWAIT; then echo "those reads could wait forever"; exit 1; fi
[ "$code" = 0 ]
