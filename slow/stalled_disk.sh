#!/bin/sh
# Holds each of $PROGRAM's reads of replica b for 40 seconds. It takes five minutes, and needs strace
# and an empty working folder.
set -eu

mkdir a b c
set --
for name in 1 2 3 4 5; do
  for replica in a b c; do head -c 3000000 /dev/zero > $replica/$name; done
  set -- "$@" -P "$PWD/b/$name"
done

reads=read,pread64,preadv,preadv2

# A rebuild whose source is b runs beside the survey.
"$PROGRAM" b a c --recipe from_b > /dev/null
timeout 360 strace -f -o rebuild_reads "$@" -e trace=$reads -e inject=$reads:delay_enter=40s \
  "$PROGRAM" rebuild from_b new > rebuilt &
rebuild=$!

code=0
timeout 360 strace -f -o reads "$@" -e trace=$reads -e inject=$reads:delay_enter=40s \
  "$PROGRAM" a b c --recipe recipe > report || code=$?

[ "$code" = 1 ]
grep -q '^unreadable bytes  *0  15,000,000  0$' report
grep '^stalled' report > stalled
diff - stalled <<END
stalled      1: gave up on the copy in b
stalled      2: gave up on the copy in b
stalled      3: gave up on the copy in b
stalled      4: gave up on the replica b
END

code=0
wait "$rebuild" || code=$?
[ "$code" = 1 ]

# Each file is one range, which only costs a rebuild two timeouts.
[ "$(grep '^stalled' rebuilt)" = 'stalled      5: gave up on the replica b' ]
grep -q '^failed       b: 5 files$' rebuilt
diff -r a new
