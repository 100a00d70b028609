# Reviews

## 2027-01-08, at d7c8004

Three bugs, all in `rebuild`. None of them loses data or gives wrong bytes. Disk errors and delays were injected into the built program with strace, so no failing disk was used.

### Bugs, worst first

Each starts from this:

    mkdir a b c; head -c 3000000 /dev/urandom > a/f; cp a/f b; cp a/f c
    three-copies a b c --recipe r; cp -a a clone

**1. An error at the top of one replica stops the whole rebuild, even if `--at` reads that replica elsewhere.**

    strace -f -o log -P "$PWD/a/" -e inject=openat2:error=EIO three-copies rebuild r new --at a=clone

Here `a` can be looked up in its parent, but opening it fails.
- Right: `f` is rebuilt, since the clone, `b` and `c` are all sound. Without `--at`, it comes from `b`, and `a` has a `failed` line. README.md has the rest of a group stand in for a copy that fails, and a failing disk is what `--at` is for. The rebuild does succeed if `a` is gone, or if every lookup of it fails too.
- Got: `three-copies: …/a/: the system reported an error`, exit 2 and nothing rebuilt, with or without `--at`. ENODEV, ESTALE, ENOTCONN and EACCES do the same. One passing error is enough, as with `error=EIO:when=4`.

**2. A rebuild spends minutes on bad blocks of a copy that has already failed the range.**

    strace -f -o log -P "$PWD/a/f" -e inject=preadv2:error=EIO:delay_enter=1s three-copies rebuild r new

Each read of `a/f` fails after a second, as on a bad stretch of a disk.
- Right: `f` is rebuilt from `b` in a few seconds. It's one range, so once a block of `a` has failed by itself, nothing more from `a` can be used. README.md says that a rebuild "turns to a range's next copy when one fails".
- Got: the right file after 4 min 17 s, and 257 failed reads of the dying disk, of which 2 were needed. That's for a single range. The limits on stalls don't help, since no read takes 30 seconds.

**3. Two rebuilds that use the same two folders in opposite roles wait for each other forever.**

    three-copies rebuild r x --salvage y & three-copies rebuild r y --salvage x

- Right: one waits and both finish, or one is refused. README.md says that two rebuilds take turns.
- Got: both hung in 25 of 30 tries. In another, both said "waiting for the lock" and wrote no file until one was killed a minute later. It's an unlikely pair of commands.

### For the owner to decide

These look deliberate, and README.md or NOTES.md has the rule for each. I saw each one happen, and it could hurt.

Wrong or missing data, with little warning:
- **Two copies that are zeroed in one block outvote the good one.** The survey blames the good disk, and the rebuild writes the zeros and exits with 0. You've settled the vote. Should the report have a line when blanks win?
- **A splice can be rebuilt with exit 0.** `c` had a new first and last block, `b`'s last block was copied from `c`, and `a` had lost its own. The result was neither edition. README.md lists this splice.
- **A folder that every replica only links to isn't surveyed or rebuilt,** though it may have three sound copies. It gets one line, and both commands exit with 1, as for harmless damage. Should that be 3?

Less is rescued than could be:
- **Three new bad blocks can cost a whole file.** A file that was sound at the survey is one range. If each copy then decays in a different block, nothing is rebuilt or even salvaged. A new survey settles it, but the report doesn't suggest one.
- **One corrupt length stops every `--salvage` run at the same file.** With a copy that claimed 1 PiB, the rebuild exited with 2 and rebuilt none of the later files. The message names the hidden draft, and not the file. With 64 GiB it works, but each later run takes 38 s to read the zeros.
- **`--at` doesn't free a rebuild from the old disk.** A listing that stalled there for 40 s held it up for as long, and a loop of links there stops it with 2. FOLDER can't be at the old path even once that's gone, which is the open question in NOTES.md. A clone's absolute links are followed back to the old disk, which is then read.

Writes that you may not expect:
- **A rebuild can add files to a replica,** if that's a PLACE from an earlier run, or if the replica links to FOLDER from a folder that can't be listed. It exits with 0, and doesn't say that its search was incomplete.
- **A private file becomes readable by all.** Copies with mode 600 were rebuilt as 644, under umask 022.
- **A killed rebuild's hidden draft stays** if you survey again and finish with a recipe that differs. It can be as large as the file.

### What else was tried, and held
- 1,500 random archives against an independent model of the votes, hashes, rebuilt and salvaged bytes, times, `failed` lines and the rebuild's exit code. They had 3 to 6 replicas, links, truncated and reprocessed copies, blocks from 1 byte to over 1 MiB, and places that were swapped, shared or decayed.
- About 8,000 runs with a kill or an error at each file call in turn, in a survey and in a rebuild with `--at` and `--salvage`. No replica changed, and no wrong file got its name in FOLDER. The next run, without `--at`, always finished and left no draft.
- `--at` before, between and after the operands, with names that have `=`, commas, dashes or bytes that aren't UTF-8, and with places that are links, loops, pipes or above FOLDER.
- File names with control characters or 255 bytes, 300 nested folders, extreme times, one replica inside another, a recipe from a pipe, a copy replaced or cut short while it's read, and four identical rebuilds at once.
- Two replicas that stall in a survey, and a PLACE that stalls in a rebuild.
- A file of 200,000 ranges, and 20,000 folders with a replica made of links. Each run took 12 s at most.

### What's called proved
In a scratch copy, `stet prove` passed with all of these slips at once, so README.md needs to call those parts only tested. The tests weren't run on the slips.
- A survey searches only its first replica for links, and a rebuild searches for overlaps with the wrong folder.
- A draft is overwritten after its hashes are checked, and isn't given its size unless that's 0.
- Salvaged files go in FOLDER.
- A rebuild never keeps its count of timeouts.
- A rebuild never exits with 3.
