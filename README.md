# Three Copies, One Truth

`three-copies` surveys three or more damaged replicas of an archive, on Linux. It compares each file block by block, writes a recipe that names a source for every byte range, and prints a tally of disagreements by disk. `three-copies rebuild` then follows the recipe into a new folder. Neither changes the replicas.

A range is trusted only when at least two independent copies agree on it, and they're a majority of those readable. A read error or a missing tail is an absent vote, and links to one file cast one vote.

## Running it

    stet build -o tmp/three-copies

The command is `three-copies REPLICA REPLICA REPLICA... --recipe FILE [--block-size BYTES]`, and a block is 4,096 bytes by default. To try it on a file with no intact copy:

    mkdir -p tmp/demo/a tmp/demo/b tmp/demo/c && cd tmp/demo
    printf 'M3X in Andromeda' > a/m31.fits
    printf 'M31 iX Andromeda' > b/m31.fits
    printf 'M31 in A' > c/m31.fits
    ../three-copies a b c --recipe recipe.jsonl --block-size 4

The report lists what needs your decision, and then has a column for each disk.

| Exit code | Meaning |
|-|-|
| 0 | Every replica has an intact copy of every file. |
| 1 | Every file is settled, but some copy has a finding, or a name was skipped. |
| 2 | The command was refused, or couldn't finish. |
| 3 | Something is unsettled, or a folder couldn't be listed. |

Copies that have gone blank in the same place can outvote a good one. The vote stands, but the report warns you, so look at that copy before you discard its disk:

    blank        m31.fits: the majority is blank where a has data

A copy gets this line if it's called `damaged`, and in some block's vote it differs from the trusted bytes in more than one byte per 512, rounded up, and only where they're 0x00, or only where they're 0xFF. The lines come in the replicas' order, after the file's `reprocessed` lines and before its `unsettled` line.

A survey that finds no file is refused, since disks that aren't mounted look like that. It names its gaps on standard error, and any earlier recipe stays as it was.

The recipe has to be outside the replicas and all that they link to. To check that, every folder is listed once before the survey starts.

With the files cached, three copies of 2 GiB take about 3 seconds and 14 MB, and three of 100,000 small files take about 5 seconds. A file needs about 1 KB of memory for each range in its recipe.

## Rebuilding

The command is `three-copies rebuild RECIPE FOLDER [--salvage FOLDER2] [--at NAME=PLACE]...`. So a survey's first replica, if it's named `rebuild`, is written `./rebuild`. To go on from the example above:

    ../three-copies rebuild recipe.jsonl new

Each settled file is written at its path below FOLDER. The replicas are at the recipe's paths, unless `--at` gives others, and relative ones start at the working folder. A range is read from its `source`, and then from the rest of its group in `versions`, until one gives bytes with its `sha256`. A file gets the oldest modification time of the copies that supplied it.

| A file is | If |
|-|-|
| rebuilt | It's settled, and every range was obtained. |
| kept | It's settled, and FOLDER has a plain file there with its size and hashes. No copy is read. |
| incomplete | It's unsettled, or no copy gave one of its ranges. It never goes in FOLDER. Without `--salvage`, an unsettled file isn't read. |
| salvaged | It would be incomplete, but there's a FOLDER2 and some range was obtained. It's written there at full size, with zeros for what it lacks, unless the same is there already. |
| blocked | Anything else is where it's to go, or a link or a file is where it needs a subfolder. |

Two rebuilds may run at once. They take turns if they were given the same folder, as FOLDER or FOLDER2.

The report has a line for each gap, and for each file that isn't rebuilt or kept. Then it has a `failed` line for each replica that was tried for a range and didn't give it, and the totals.

| Exit code | Meaning |
|-|-|
| 0 | Every file is rebuilt or kept, and the report has only the totals. |
| 1 | Every file is rebuilt or kept, but a replica failed, or the survey skipped a name. |
| 2 | The command was refused, or a write failed. |
| 3 | Something is salvaged, incomplete, blocked or `unlisted`. |

Nothing is written if the recipe has a bad line or no file, or if FOLDER or FOLDER2 is, holds or lies in the other, a replica, or anything that a replica links to. A link in a folder that can't be listed is missed, and the rebuild doesn't say that its search was incomplete. After a kill or a power cut, the same command finishes the job and removes its hidden drafts.

With the copies cached, a file of 2 GiB takes about 5 seconds and 13 MB. 100,000 small files take about 20 seconds, since each is synced, and 63 MB, since the recipe is held in memory. A salvage's zeros take no room on a disk that has holes, but a later run reads them all to compare it.

### A replica that has moved

If a disk is now mounted elsewhere, or you'd rather read its clone, say so with `--at NAME=PLACE`, once for each such replica:

    mv a moved
    ../three-copies rebuild recipe.jsonl newer --at a=moved

NAME is all that comes before the last `=`, and is exactly a replica's `name` in the recipe. PLACE is a folder or a link to one. That replica's copies and their times are then read below PLACE, and never at its recorded path. They're held to the same hashes, and the report still uses the recipe's names. Two replicas may swap places or share one, and a killed rebuild may be finished with other `--at` options, or none.

Nothing is written if an option isn't NAME=PLACE, a name isn't in the recipe or is given twice, or a PLACE isn't a folder. Nor may FOLDER or FOLDER2 overlap a PLACE, or the recorded path that it stands in for. To check that, the folders at the recorded path are still listed. So if the old disk hangs, unmount it first.

No error at a recorded path stops a rebuild, not even a loop of links, and nor does one in opening a PLACE that's a folder. If that's where the replica is read, its ranges come from the others, and it has a `failed` line. Any overlap that can still be seen is refused.

## Stalled disks

A read has 30 seconds. After three reads of a copy in a row have run out of time, no more of that copy is read. After ten in one replica, across files, no more of its copies are. Only a read that gives bytes ends a row. The votes so far stand, what would have been read is `unreadable`, and the report has a `stalled` line each time.

Opens, lookups and listings have no limit, and nor does closing a file, so a disk that stalls in one of those still holds up the survey.

A rebuild has the same limits, which count only the reads that it makes. Once a block of a copy has failed by itself, by an error or a timeout, it reads no more of that range from that copy, and turns to the next. The copy is still tried for other ranges, until it's given up on.

## The recipe

Each line is a JSON object, whose `type` is one of these:
- `survey` comes first, with the `block_size`, and the `name` and real `path` of each of the `replicas`.
- `file` has its `path`, its `size`, whether it's `settled`, its `ranges` in order, and its `copies`.
- `gap` is a `path` that wasn't covered. Its `reason` is `special_file`, `folder_link`, or `unlisted` with the `replica` and the `error`. What other replicas have at that path is still surveyed.

A path that isn't UTF-8 also has its exact bytes in `path_hex`.

A range has an `offset` and a `length`, and then either:
- a `source` and a `sha256`. To rebuild the file, read the range from that replica's copy, and check its hash.
- `unsettled`, which is `too_few_copies`, `no_majority` or `may_be_reprocessed`.

Its `versions` groups the replicas that hold the same bytes. `unreadable` lists those that failed, and `unchecked` names the only copy that's long enough, which isn't read there.

A copy has its `replica` and its `findings`, of which an intact one has none:

| Finding | Meaning |
|-|-|
| `damaged` | It was outvoted somewhere. |
| `reprocessed` | It seems to have been changed on purpose, and `sign` says why. |
| `disputed` | It disagrees with another copy, and neither can be blamed. |
| `unreadable` | Some of it couldn't be read. If it couldn't be used at all, `error` says why. |
| `short` | Another copy is longer. |
| `missing` | The replica has no file by that name. |
| `link` | It's the same file as the copy in `link_to`, which has the vote. |
| `unconfirmed` | It has an unsettled range that no other copy contradicts. |

## Damaged or reprocessed?

This is a guess. Two versions of a block differ by *decay* if at most one byte in 512 is wrong, or if one has only gone blank (0x00 or 0xFF). Otherwise the block was *rewritten*. Two copies are different *editions* if at least three blocks, and over two thirds of what both can read, were rewritten. A copy seems reprocessed if it shows either sign:
- `rewritten_throughout`: it's a different edition from at least two copies, and its own side is no larger than theirs. Any other copy is on its side only if it's closer to it than to one of them, by the share that was rewritten.
- `header_edited`: its first block was rewritten, and it's newer than two copies that share a modification time and a header.

Such a copy still votes, but is never a source. Nor is any copy that can't be told from it by the same sign, as when damage hides the difference. At least two of the copies that agree on a range have to be without the sign `rewritten_throughout`, or the range is unsettled, as `may_be_reprocessed`. The guess can leave a range unsettled, but it can never settle one that has no majority. [NOTES.md](NOTES.md) has the open questions and the smaller rules.

A majority is also withheld, as `may_be_reprocessed`, if there's one other range of the file where all its copies voted and lost to a majority. They needn't agree there, any difference counts, and that range may be earlier, later or itself withheld. This gives no copy a sign, and it takes at least five copies.

These splices remain, since the same bytes could have come about without one:
- Two copies had the same blocks overwritten from the reprocessed one, and no original can be read there. That looks like blocks that reprocessing left alone.
- One copy did, where no original can be read, and the reprocessed copy isn't `rewritten_throughout`. It may be only `header_edited`, or have no sign, because too little of it was changed or too little of the originals is left to show it.
- Most copies hold the same splice, as when it was made before they were copied.
- Edited copies that show no sign win a range where most originals are short or unreadable, and there's no one range that they all lost. They may have been edited in different blocks, or one can't be read where the others were outvoted. This can happen with three or four replicas too.
- Such copies were outvoted together, but win another range with the help of a copy that wasn't, such as one with the old header and the new extension.

## What's proved, and what's only tested

Proved, for any number of copies and any contents:
- A recipe covers every byte of the longest copy exactly once, with a source or as unsettled.
- A range's source is one of at least two copies that voted together, and they're a majority of the votes cast. An absent vote counts for and against nothing. Every such majority gets a source, unless the guess about reprocessing or the next rule withholds it.
- A range has no source if all the copies in its majority voted on one other range, and lost to a majority there. That never happens with fewer than five copies.
- No two of a file's voters have the same device and inode. A replica votes at most once, with the file that was opened at its own path, and one that's reported as a link or as missing has no vote.
- A copy that's been judged reprocessed is never a source, and every source was judged to differ from it, in edition or in header. Every source voted with another copy that wasn't judged rewritten throughout. If two copies were judged different editions, the recipe never sides with one against the other in one range and the opposite way in another.
- A replica is only called damaged, or has bytes counted as outvoted, where its own copy voted and the source voted otherwise. Its findings go under its own name in the recipe, and to its own totals in the tally.
- Once a file with an unsettled range is tallied, the verdict stays "unsettled". It's never "all agree" while the tally has a finding, a skipped name or an unlisted folder.
- A copy isn't read once its count of timeouts is three, or its replica's is ten. A read only adds to those counts by running out of time, and only clears them by giving bytes. Keeping the counts from one read to the next is only tested.
- The survey's only write is one save, to the `--recipe` path. It isn't made until the check for overlaps with the replicas has passed.

Also proved, provided that each copy has the length that the system gave (up to 256 TiB), and that each one which still votes gave the same bytes whenever they were read:
- Two copies that vote on a range vote together exactly when their files hold the same bytes in that range.
- A copy votes on every range that it and another copy reach, unless it couldn't be used at all, it had been given up on, or some read of it failed or ran out of time. That it keeps those votes when another copy changes is only tested.
- The replica that a range names as its source holds bytes there whose SHA-256 is the range's `sha256`, and another independent copy holds the same bytes.

Proved of a rebuild:
- Each file that it acts on has a relative path with no `..`, and ranges that run end to end from 0 to its size. A range's source is only accepted if its group has at least two replicas, and is a majority of those in `versions`.
- A file is only called rebuilt if it's settled, and each of its ranges was written to a hidden draft with the right hash, whatever the copies did meanwhile. That nothing spoils the draft afterwards, and that incomplete files stay out of FOLDER, is only tested.
- A draft only gets the file's name after a sync. That it has the file's size is only tested.
- It makes no call that replaces a file or opens an existing one for writing, and only removes files whose names begin as its drafts' do.
- Nothing is written until the check for overlaps has passed, for FOLDER and for FOLDER2. That check is given every replica's recorded path, and every place that's to be read.
- When the `--at` options are accepted, each was split at its last `=` and matched to the replica of exactly that name, and no other replica was given a place. That the copies are then read there is only tested.
- The totals add up to the number of files that were read from the recipe. The report chooses exit code 3 once a file is counted as salvaged, incomplete or blocked. That the command exits with that code is only tested.

The proofs say nothing about a run that panics. They stop at the values that are handed to the JSON encoder and to the report. They show that both commands check for overlaps before they write, but not that the check looks in the right places or finds what's there. So keeping writes out of the replicas is only tested.

Checked at run time: a write can only go to the `--recipe` path, or below `--salvage` or the second operand. That's a rebuild's FOLDER. In a survey it's a replica, which only the proof above protects.

Only tested, with disk errors, slow reads and power cuts simulated:
- Walking the replicas, finding each copy's length and identity, and passing every file and gap on to the recipe, the tally and the report.
- That a read error costs a copy only its own block, and that a read is given up on after 30 seconds and no sooner. The comparison is checked against a model that decides each byte by itself.
- Carrying each replica's count of timeouts from read to read and from file to file, the `stalled` lines, and that a copy's earlier votes stand when it's given up on. They're checked against a model, and slow/stalled_disk.sh stalls the built program.
- That a recipe doesn't splice two editions, beyond what's proved above, and apart from the splices that remain.
- The `blank` lines, which are checked against a model.
- Judging which copies were reprocessed, and noticing a copy that changes while it's read.
- The JSON, the names in `versions`, `unreadable`, `unchecked` and `link_to`, the findings `short`, `disputed` and `unconfirmed`, the report and the exit code. They're checked against a model, on generated archives whose copies may be missing, locked or links.
- Finding that a replica holds or links to the recipe's path. The search misses a link that can't be read, is in a folder that can't be listed, or has a full path of over 4,095 bytes.
- That a file which was surveyed as a copy is never replaced, even if that search missed it.
- Refusing a survey that found no file, and keeping the old recipe then.
- Leaving the old recipe or the whole new one after a kill or a power cut.
- A rebuild's choice among the copies, which files are kept, salvaged or blocked, a salvage's bytes, and the report's lines. They're checked against a model, with and without `--at`.
- Reading a recipe's JSON, its other refusals, those of `--at`, and modification times.
- A rebuild's stalls, and that it reads no more of a range once a block has failed. Its reads are counted against a model.
- That a rebuilt file is whole on the disk after a kill, a power cut or a failed call, and that no draft outlasts the next run.
- That two rebuilds at once both finish with their own files, whether their folders are the same, swapped or one inside the other.
- That a rebuild follows no link below its folders, and doesn't replace a file that arrives at the last moment. On a disk that has neither hard links nor a rename that refuses to replace, it could.
- That an error at a recorded path or a PLACE doesn't stop a rebuild, or hide that FOLDER holds or lies in that replica. test/failing_disk.sh also injects errors into the built program.
- Finding that two folders overlap. That's the same search for links, and it also misses a replica's folder that's mounted a second time below FOLDER or FOLDER2.
