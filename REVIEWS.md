# Reviews

The five bugs that these two reviews list have since been fixed, and the survey now has a line for blanks that win.

## 2027-01-08, at d7c8004

Three bugs, all in `rebuild`. None of them loses data or gives wrong bytes. Disk errors and delays were injected into the built program with strace, so no failing disk was used.

### Bugs, worst first

Each starts from this:

    mkdir a b c; head -c 3000000 /dev/urandom > a/f; cp a/f b; cp a/f c
    three-copies a b c --recipe r; cp -a a clone

**1. An error at the top of one replica stops the whole rebuild, even if `--at` reads that replica elsewhere.**

    strace -f -o log -P "$PWD/a/" -e inject=openat2:error=EIO three-copies rebuild r new --at a=clone

Here `a` can be looked up in its parent, but opening it fails.
- Right: `f` is rebuilt, since the clone, `b` and `c` are all sound. Without `--at`, it comes from `b`, and `a` has a `failed` line. README.md has the rest of a group stand in for a copy that fails, and a failing disk is what `--at` is for. The rebuild does succeed if `a` is gone, or if every lookup of it fails too.
- Got: `three-copies: …/a/: the system reported an error`, exit 2 and nothing rebuilt, with or without `--at`. ENODEV, ESTALE, ENOTCONN and EACCES do the same. One passing error is enough, as with `error=EIO:when=4`.

**2. A rebuild spends minutes on bad blocks of a copy that has already failed the range.**

    strace -f -o log -P "$PWD/a/f" -e inject=preadv2:error=EIO:delay_enter=1s three-copies rebuild r new

Each read of `a/f` fails after a second, as on a bad stretch of a disk.
- Right: `f` is rebuilt from `b` in a few seconds. It's one range, so once a block of `a` has failed by itself, nothing more from `a` can be used. README.md says that a rebuild "turns to a range's next copy when one fails".
- Got: the right file after 4 min 17 s, and 257 failed reads of the dying disk, of which 2 were needed. That's for a single range. The limits on stalls don't help, since no read takes 30 seconds.

**3. Two rebuilds that use the same two folders in opposite roles wait for each other forever.**

    three-copies rebuild r x --salvage y & three-copies rebuild r y --salvage x

- Right: one waits and both finish, or one is refused. README.md says that two rebuilds take turns.
- Got: both hung in 25 of 30 tries. In another, both said "waiting for the lock" and wrote no file until one was killed a minute later. It's an unlikely pair of commands.

### For the owner to decide

These look deliberate, and README.md or NOTES.md has the rule for each. I saw each one happen, and it could hurt.

Wrong or missing data, with little warning:
- **Two copies that are zeroed in one block outvote the good one.** The survey blames the good disk, and the rebuild writes the zeros and exits with 0. You've settled the vote. Should the report have a line when blanks win?
- **A splice can be rebuilt with exit 0.** `c` had a new first and last block, `b`'s last block was copied from `c`, and `a` had lost its own. The result was neither edition. README.md lists this splice.
- **A folder that every replica only links to isn't surveyed or rebuilt,** though it may have three sound copies. It gets one line, and both commands exit with 1, as for harmless damage. Should that be 3?

Less is rescued than could be:
- **Three new bad blocks can cost a whole file.** A file that was sound at the survey is one range. If each copy then decays in a different block, nothing is rebuilt or even salvaged. A new survey settles it, but the report doesn't suggest one.
- **One corrupt length stops every `--salvage` run at the same file.** With a copy that claimed 1 PiB, the rebuild exited with 2 and rebuilt none of the later files. The message names the hidden draft, and not the file. With 64 GiB it works, but each later run takes 38 s to read the zeros.
- **`--at` doesn't free a rebuild from the old disk.** A listing that stalled there for 40 s held it up for as long, and a loop of links there stops it with 2. FOLDER can't be at the old path even once that's gone, which is the open question in NOTES.md. A clone's absolute links are followed back to the old disk, which is then read.

Writes that you may not expect:
- **A rebuild can add files to a replica,** if that's a PLACE from an earlier run, or if the replica links to FOLDER from a folder that can't be listed. It exits with 0, and doesn't say that its search was incomplete.
- **A private file becomes readable by all.** Copies with mode 600 were rebuilt as 644, under umask 022.
- **A killed rebuild's hidden draft stays** if you survey again and finish with a recipe that differs. It can be as large as the file.

### What else was tried, and held
- 1,500 random archives against an independent model of the votes, hashes, rebuilt and salvaged bytes, times, `failed` lines and the rebuild's exit code. They had 3 to 6 replicas, links, truncated and reprocessed copies, blocks from 1 byte to over 1 MiB, and places that were swapped, shared or decayed.
- About 8,000 runs with a kill or an error at each file call in turn, in a survey and in a rebuild with `--at` and `--salvage`. No replica changed, and no wrong file got its name in FOLDER. The next run, without `--at`, always finished and left no draft.
- `--at` before, between and after the operands, with names that have `=`, commas, dashes or bytes that aren't UTF-8, and with places that are links, loops, pipes or above FOLDER.
- File names with control characters or 255 bytes, 300 nested folders, extreme times, one replica inside another, a recipe from a pipe, a copy replaced or cut short while it's read, and four identical rebuilds at once.
- Two replicas that stall in a survey, and a PLACE that stalls in a rebuild.
- A file of 200,000 ranges, and 20,000 folders with a replica made of links. Each run took 12 s at most.

### What's called proved
In a scratch copy, `stet prove` passed with all of these slips at once, so README.md needs to call those parts only tested. The tests weren't run on the slips.
- A survey searches only its first replica for links, and a rebuild searches for overlaps with the wrong folder.
- A draft is overwritten after its hashes are checked, and isn't given its size unless that's 0.
- Salvaged files go in FOLDER.
- A rebuild never keeps its count of timeouts.
- A rebuild never exits with 3.

## 2027-01-08, a second review, at 7935de7

Two new bugs, and each can put a wrong file in FOLDER with exit 0. The code hasn't changed, so the three above are still open. This review looked hardest at the guess about reprocessing, and whether a settled file is one real edition.

### Bugs, worst first

**1. With five replicas, an original and an edited copy can be spliced, with no warning and no damage on any disk.**

    mkdir a b c d e; head -c 400000 /dev/urandom > old
    { head -c 80 /dev/urandom; tail -c +81 old; head -c 28800 /dev/urandom; } > edited
    for r in a b c; do cp old $r/f; done; for r in d e; do cp edited $r/f; done
    three-copies a b c d e --recipe r; three-copies rebuild r new

Two disks have the file with an edited header and an added extension.
- Right: `new/f` is `old` or `edited`, or the file is unsettled, as it is once the originals are given an older time. Each range has its majority, but the whole is a file that never existed. Rule 5 in NOTES.md leaves the splices that can happen to README.md, and this is none of its three. It shows in the votes, too: `d` and `e` lose one range together, and win another alone.
- Got: "1 settled", exit 1 and no `reprocessed` line. The originals are `short`, and the other two are `damaged`. The rebuild exits with 0, and `new/f` is the old header and image with the new extension.
- Keeping times doesn't always help. With FITS files whose edited copies were years newer, and had a HISTORY card at byte 4,800, the result was the same.
- Nor does it take a longer file. `d` and `e` had a new header and a new second half, `a` was intact, and `b` and `c` were cut short in the first half. The result was the old header over the new half, and `a`, the only whole original, was called `damaged`.

**2. Two rebuilds, one into a subfolder of the other's FOLDER, can put one file's bytes under another's name.**

    mkdir -p a/night new/night; echo dark > a/dark; echo m31 > a/night/m31; cp -r a b; cp -r a c
    three-copies a b c --recipe r
    strace -f -o log1 -e inject=renameat2:delay_enter=2s:when=2 three-copies rebuild r new &
    sleep 1; strace -f -o log2 -e inject=renameat2:delay_enter=2s three-copies rebuild r new/night

strace only holds up the renames, to fix the timing.
- Right: they take turns, both finish, or one is refused. By rule 11, a file that gets its name has the recipe's hashes.
- Got, 3 times of 3: the first says "2 rebuilt" and exits with 0, and `new/night/m31` holds `dark`. The second stops with 2, and a later run calls the file `blocked`.
- It's an unlikely pair of commands, and the wrong bytes need close timing. Without strace, on files of 300 MB, I saw none. But in 4 of 7 tries both runs stopped with 2, saying that a hidden draft was missing or already existed.

### For the owner to decide

I saw each of these happen. They follow the rules in README.md and NOTES.md, but could hurt.

Wrong or missing data, with little warning:
- **An image can be rebuilt as an empty file, with exit 0.** Two copies had been emptied, and the whole one gave an injected error when it was looked up. Its length was unknown, so the survey settled on size 0, called the empty copies intact and exited with 1.
- **A recipe that's cut short at the end of a line is accepted.** The rebuild leaves out the later files and exits with 0. Should a recipe end with a count?
- **Two reprocessed copies beat an older original.** You've settled that. But the report names the original as the reprocessed one, and the rebuild says nothing.
- **A real subfolder below a followed link is skipped.** `b/n` and `c/n` were links to other folders, each with a sound `e/g`, and `a/n` had lost `e`. The file isn't surveyed, both commands exit with 1, and the line says that a replica links to a folder at `n/e`, which none does.

A file is withheld though most of its copies are intact:
- **Ordinary damage can pass for two editions.** Of five copies of 4 MB, three were intact, one had 12 KiB of junk near its start, and one was cut to 16 KiB. Those 12 KiB are `may_be_reprocessed`, though four copies agree on them and none is called reprocessed. It also happens with three replicas. NOTES.md warns of junk that fills two thirds of a file, and this is 0.3%.
- **So can one flipped bit.** Three copies were intact, one had the bit, and one was reprocessed in all but its last tenth. If the bit is in that tenth, its block is withheld, at four votes to one.
- In both cases the three intact disks are tallied as `disputed`. A survey without the short or the reprocessed replica settles the file, but the report doesn't suggest one.
- **A reprocessed copy that's one FITS record longer keeps two intact originals out of FOLDER.** You've settled the lone tail, but with three replicas none can be left out. `--salvage` gives the original with 2,880 zeros added.

Smaller:
- **An edit to a header past its first block is called damage,** and is tallied against the disk. A FITS header of over 51 cards goes past the default block, and HISTORY usually comes last.
- **A rebuild fills in holes.** A sparse file that took no room was rebuilt as 2 GiB.
- **A rebuild stops with 2 at its first file if it may not set times** (injected EPERM), and can't start in a FOLDER that has no locks.

### What else was tried, and held
- 60,000 generated files in 3 to 7 replicas, with six kinds of reprocessing and four of damage, judged by whether the settled bytes were one real edition. There were no splices with three or four replicas, and 179 like bug 1 with five to seven. Reversing the replicas changed no range's hash or finding, and the tally always matched the recipe.
- 500,000 files in one folder (23 s to survey, and 13 s and 271 MB to rebuild, on tmpfs), 40 replicas, damage on both sides of 4 GiB, and 2,030 nested folders with 1,024 descriptors.
- 300 runs that were sent SIGINT, SIGTERM or SIGHUP at a random moment, each command suspended for 35 s, and four surveys at once into one recipe.
- A recipe path that's a pipe, a device or a folder, a recipe with CRLF or inside FOLDER, and a full or closed standard output.
- Names with backslashes, U+FFFD or the runtime's own escape characters, a name that's a file in some replicas and a folder in others, one replica under three spellings, and a copy that another program has a lease on.
- FOLDER and FOLDER2 under one missing or linked parent, a pipe or a link where a file is to go, and a working folder that's inside a replica or has been removed.

README.md's list of what's proved wasn't checked again, as the issue asked.
