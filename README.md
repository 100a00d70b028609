# Three Copies, One Truth

`three-copies` rescues an archive that you keep on three or more aging disks, whose copies no longer all agree. It runs on Linux, and works in two steps. A *survey* compares the copies, and writes a *recipe* that says where to find good bytes for each part of each file. A *rebuild* follows that recipe, and writes whole files in a new folder. Neither step changes your copies.

## An example

These commands build the program, and make three folders that stand for damaged disks. Then they survey those, four bytes at a time.

```sh
stet build -o tmp/three-copies
mkdir -p tmp/demo/a tmp/demo/b tmp/demo/c && cd tmp/demo
printf 'M3X in Andromeda' > a/m31.fits
printf 'M31 iX Andromeda' > b/m31.fits
printf 'M31 in A' > c/m31.fits
printf 'M42 in Orion' > a/m42.fits
printf 'M42 in OrXon' > b/m42.fits
../three-copies a b c --recipe recipe.jsonl --block-size 4
```

```text
unsettled    m42.fits: 4 of 12 bytes (no majority)

                   a  b  c
intact files       0  0  0
damaged files      1  1  0
reprocessed files  0  0  0
disputed files     1  1  0
unreadable files   0  0  0
short files        0  0  1
missing files      0  0  1
link files         0  0  0
unconfirmed files  0  0  0
unlisted folders   0  0  0
outvoted bytes     4  4  0
disputed bytes     4  4  0
unreadable bytes   0  0  0

warning: b is on the same file system as a
warning: c is on the same file system as a

2 files: 1 settled, 1 unsettled
```

The report starts with what needs your decision. The two copies of m42.fits disagree in their last four bytes, and there's no third to break the tie, so that file is *unsettled*. m31.fits is *settled*, because two copies agree on each part of it.

The table, or *tally*, shows how each disk is doing. Here `a` and `b` were each outvoted on a part of m31.fits, and they dispute m42.fits. `c` has lost the end of one file, and all of the other. The warnings say that these folders share a disk, which real ones shouldn't.

Now rebuild the archive in a folder named `new`.

```sh
../three-copies rebuild recipe.jsonl new --salvage parts
```

```text
salvaged     m42.fits: lacks bytes 8-11
2 files: 1 rebuilt, 0 kept, 1 salvaged, 0 incomplete, 0 blocked
```

`new/m31.fits` now holds `M31 in Andromeda`, which none of its copies did. m42.fits can't be made whole, so it's in `parts` instead, with zeros for the bytes in doubt.

## Terms

- A **replica** is one disk's folder of the archive, and a **copy** is one replica's version of a file.
- The copies **vote** on each **block** of a file, which is 4,096 bytes by default. A copy has no vote where it can't be read or is too short. Links to one file cast one vote.
- A **majority** is at least two copies that agree, and more than half of those that voted.
- A **range** is a stretch of a file on which the votes fell the same way.
- A copy is **reprocessed** if it seems to have been changed on purpose, as when an image is calibrated. A **splice** is a file that's part original and part reprocessed.
- A majority is **withheld** if trusting it might make a splice. The report then says "the majority may be reprocessed".
- A range is **settled** if it has a majority that isn't withheld. The recipe then names one of those replicas as its **source**, and gives the hash of its bytes. A file is settled if all its ranges are.
- A **finding** is something that's the matter with one copy, such as being damaged or short.
- A **gap** is something that the survey couldn't cover, such as a folder that can't be listed.

## How to survey

    three-copies REPLICA REPLICA REPLICA... --recipe FILE [--block-size BYTES]

The recipe has to be outside the replicas and all that they link to. A survey that finds no file is refused, since disks that aren't mounted look like that, and any earlier recipe stays as it was.

| A line that starts | Says that |
|-|-|
| `unsettled` | Some of a file can't be trusted, and why. |
| `reprocessed` | A copy seems to have been changed on purpose, so it won't be a source. |
| `blank` | Copies that are blank in one spot outvoted a copy that has data there. Look at that copy before you discard its disk. |
| `stalled` | The survey gave up waiting for a copy or a replica. |
| `unlisted` | A folder couldn't be listed, so files may have been missed. |
| `skipped` | A pipe, a socket, a device or a link to a folder wasn't surveyed. |

## How to rebuild

    three-copies rebuild RECIPE FOLDER [--salvage FOLDER2] [--at NAME=PLACE]...

Each settled file is written below FOLDER. Every range is checked against its hash, and if its source has decayed since the survey, the rest of its majority is tried. A rebuild never replaces a file. After a kill or a power cut, the same command finishes the job.

FOLDER and FOLDER2 can't overlap each other, a replica, or anything that a replica links to.

| A file is | If |
|-|-|
| `rebuilt` | It's settled, and every range was obtained. |
| `kept` | It's settled, and FOLDER already has it, with the right size and hashes. |
| `incomplete` | It's unsettled, or no copy gave one of its ranges. It never goes in FOLDER. |
| `salvaged` | It would be incomplete, but you gave `--salvage` and some range was obtained. FOLDER2 has it at full size, with zeros for what it lacks. |
| `blocked` | Something else is where it has to go. |

The report has a line for each gap, and for each file that isn't rebuilt or kept. A `failed` line names a replica that was tried for a range and didn't give it.

If a disk is now mounted elsewhere, or you'd rather read its clone, add an option such as `--at a=/mnt/clone`. NAME is the replica exactly as you typed it for the survey, and PLACE is the folder to read instead. The old path is still searched for links, so unmount the old disk first if it hangs.

## Limits

You may get less than your disks hold, with little warning:
- Two emptied copies settle a file as empty if the whole one can't be looked up, so survey again once a disk with unreadable files can be read.
- A recipe that's cut at the end of a line rebuilds fewer files and exits with 0, so check that both reports count the same number of files.
- A real subfolder below a followed link can be skipped and reported as a link, but you can survey those subfolders as replicas of their own.
- Some [splices](#splices-that-remain) can't be detected.

A file may be held back or misjudged:
- Fresh decay in every copy of a range loses all of that range, though a new survey may get it back.
- A short or reprocessed copy, with slight damage in another, can get a range withheld though most copies are intact, and leaving its replica out may settle it.
- An edit to a header past the first block is called damage, which a `--block-size` that covers the whole header may avoid.

A rebuild has these limits too:
- A corrupt, huge length can stop every run with `--salvage`, so leave that option off, or take that file's line out of the recipe.
- A rebuild fills in the holes of sparse files, and has to be able to lock FOLDER and set times there, so choose a disk that has the room and allows both.
- A link in a replica's folder that can't be listed is missed, and a rebuild doesn't say that its search for links was incomplete. It may then add files where that link leads, so choose folders that nothing links to.

## What's proved, and what's only tested

A proof covers any number of copies and any contents, but says nothing about a run that panics.

These are proved of a survey:
- A recipe covers every byte of the longest copy exactly once, with a source or as unsettled.
- Every source is in a majority, and every majority gets a source unless it's withheld. An absent vote counts for and against nothing.
- Links to one file cast one vote. A replica votes at most once, with the file at its own path.
- A copy that's judged reprocessed is never a source, and one that's judged [rewritten throughout](#damaged-or-reprocessed) is never a source's only support. If two copies are judged to be different editions, the recipe never sides with each against the other.
- Copies that all lost the vote on one range never settle another by themselves.
- A replica is only called damaged where its own copy was outvoted, and its findings go under its own name.
- The tally's verdict is "unsettled" once it has counted an unsettled range, and is never "all agree" while it has a finding or a gap.
- A copy isn't read once its count of timeouts is three, or its replica's is ten.
- The only write is one save, to the `--recipe` path, after the check that protects the replicas has passed.

These are also proved, provided that each copy has the length that the system gave (up to 256 TiB), and each one that still votes gave the same bytes whenever it was read:
- Two copies that vote on a range vote together exactly when they hold the same bytes there.
- A copy votes on every range that it and another copy reach, unless it couldn't be used, was given up on, or had a read fail or run out of time. That it keeps those votes when another copy changes is only tested.
- A range's source holds bytes with the recipe's hash, and so does another independent copy.

These are proved of a rebuild, which writes each file to a hidden *draft* first:
- It only accepts a file whose path is relative and has no `..`, whose ranges cover it exactly, and whose sources are in majorities.
- A file is only called rebuilt if it's settled, and each range was written to its draft with the right hash. The draft is synced before it gets the file's name.
- It makes no call that replaces a file or opens an existing one for writing, and it only removes files that have a draft's name.
- Nothing is written until FOLDER and FOLDER2 have passed the check against every recorded path and every PLACE.
- Each `--at` option is matched to the replica of exactly that name, and no other replica is moved.
- The totals add up to the number of files that were read from the recipe, and the report chooses exit code 3 if any is salvaged, incomplete or blocked.

The rest is only tested, often against a simple model. Disk errors, stalls and power cuts are simulated or injected. In particular:
- The proofs show that the checks come before any write, but not that they find every overlap. So keeping writes out of the replicas is only tested.
- Finding every file and gap, judging which copies were reprocessed, and noticing one that changes while it's read are only tested.
- The recipe's JSON, the reports' lines, the findings `short`, `disputed` and `unconfirmed`, the other refusals and the codes that the commands exit with are only tested.
- The time limit on a read, keeping the counts of timeouts, and that a read error costs only its own block are only tested.
- Which copies a rebuild reads and where, which files are kept, salvaged or blocked, and that incomplete ones stay out of FOLDER are only tested.
- That a recipe or a rebuilt file ends up whole on the disk, even after a kill or a power cut or beside another rebuild, is only tested.

The runtime also refuses any write outside the `--recipe` path, FOLDER2 and the second operand. That's FOLDER in a rebuild, but a replica in a survey.

## Reference

[NOTES.md](NOTES.md) has the rules that must always hold, and the finer ones that this page leaves out.

### Exit codes

| Code | A survey | A rebuild |
|-|-|-|
| 0 | Every replica has an intact copy of every file. | Every file is rebuilt or kept, and the report has only the totals. |
| 1 | Every file is settled, but a copy has a finding, or a name was skipped. | Every file is rebuilt or kept, but a replica failed, or the survey skipped a name. |
| 2 | It was refused, or couldn't finish. | It was refused, or a write failed. |
| 3 | Something is unsettled or unlisted. | Something is salvaged, incomplete, blocked or unlisted. |

### Findings

The tally counts these for each replica. An intact copy has none.

| Finding | Meaning |
|-|-|
| `damaged` | It was outvoted somewhere. |
| `reprocessed` | It seems to have been changed on purpose. The recipe's `sign` says why. |
| `disputed` | It disagrees with another copy, and neither can be blamed. |
| `unreadable` | Some of it couldn't be read. If it couldn't be used at all, the recipe's `error` says why. |
| `short` | Another copy is longer. |
| `missing` | The replica has no file by that name. |
| `link` | It's the same file as the copy in the recipe's `link_to`, which has the vote. |
| `unconfirmed` | It has an unsettled range that no other copy contradicts. |

### The recipe

Each line is a JSON object, whose `type` is one of these:
- `survey` comes first, with the `block_size`, and the `name` and real `path` of each of the `replicas`.
- `file` has its `path`, its `size`, whether it's `settled`, its `ranges` in order, and the `replica` and `findings` of each of its `copies`.
- `gap` has a `path` and a `reason`, which is `special_file`, `folder_link`, or `unlisted` with the `replica` and the `error`.

A path that isn't UTF-8 also has its exact bytes in `path_hex`.

A range has an `offset` and a `length`. A settled one has a `source` and a `sha256`. Any other has `unsettled`, which is `too_few_copies`, `no_majority`, or `may_be_reprocessed` if it's withheld. `versions` groups the replicas that hold the same bytes, `unreadable` lists those that failed, and `unchecked` names the only copy that's long enough, which isn't read there.

### Damaged or reprocessed?

This is a guess, which can withhold a majority but never make one. Two versions of a block differ by *decay* if at most one byte in 512 is wrong, or if one has only gone blank (0x00 or 0xFF). Otherwise the block was *rewritten*. Two copies are different *editions* if at least three blocks, and over two thirds of what both can read, were rewritten.

A copy seems reprocessed if it shows one of two signs. It still votes, but is never a source.
- It's `rewritten_throughout` if it's a different edition from at least two copies, and its own side is no larger than theirs.
- It's `header_edited` if its first block was rewritten, and it's newer than two copies that share a modification time and a header.

### Splices that remain

These can't be detected, since the same bytes could have come about without a splice:
- Two copies had the same blocks overwritten from the reprocessed one, and no original can be read there.
- One copy did, where no original can be read, and the reprocessed copy isn't judged `rewritten_throughout`.
- Most copies hold the same splice, as when it was made before they were copied.
- Edited copies that show no sign win a range where most originals are short or unreadable, and there's no one range that they all lost.
- Such copies did lose one range together, but win another with the help of a copy that didn't.

### Stalled disks

In both commands, a read has 30 seconds. A copy is given up on after three timeouts in a row, and a replica after ten in a row across its files. The report has a `stalled` line each time. Only a read that gives bytes ends a row. In a survey, the votes so far stand, and the rest is `unreadable`. Opening, closing, looking up and listing have no time limit, so a disk that hangs in one of those holds up the run.

### Time and memory

These were measured with the copies cached.

| Each of three replicas has | A survey takes | A rebuild takes |
|-|-|-|
| One file of 2 GiB | 3 s and 14 MB | 5 s and 13 MB |
| 100,000 small files | 5 s | 20 s and 63 MB |

A survey needs about 1 KB for each range of the file at hand. A rebuild holds the whole recipe in memory, and syncs each file.

### The code

Start at src/survey_command.stet or src/rebuild_command.stet. src/safety.stet has all the checks that protect the replicas. To check a change, run `stet prove --thorough` and `stet test --thorough --scripts`.
