# Notes

## Rules that must always hold
1. I'm never told to trust a range unless at least two independent copies agree on it, and they're a majority of those that could be read. Links to one file cast one vote.
2. A recipe covers every byte of a file exactly once, with a source or as a range that it can't settle.
3. A read error, a missing tail and bytes that were given up on are absent votes. They never count for or against any bytes.
4. A rebuilt file is never a splice of the original and a copy that seems reprocessed. README.md gives the splices that remain.
5. A copy that was rewritten throughout is never the only witness for a range that I'm told to trust, and copies that were outvoted together never settle another range by themselves.
6. Nothing is passed over in silence. I'm told of whatever couldn't be read or settled or was given up on, and of every file in the recipe that isn't rebuilt or kept.
7. A survey that found no file never says that all is well, or costs me my last recipe.
8. Neither command ever changes my replicas. A rebuild never replaces a file of mine, or writes files outside the folders that I named.
9. A file that a rebuild puts under its name in FOLDER is whole and has the recipe's hashes for that name. That holds wherever its bytes were read, and even if a copy changes meanwhile, another rebuild is running or the power fails.

## Other rules
### Votes
- Two files on one disk vote separately. So do reflinks, and the files of one export that's mounted twice, which can't be told from real copies.
- A file is as long as its longest copy, and a tail that only one copy has is unsettled, even if that copy seems reprocessed. A copy that ends inside a block votes on the part that it has.
- An empty file is settled only if two independent copies are empty.
- A copy that can't be opened, or that changes while it's read, has no votes. Its length still counts, if it's known. If one copy changes and one is given up on, neighboring ranges may have the same votes.
- The tally counts the whole of a block as outvoted, however few of its bytes are wrong.
- A `damaged` copy gets a `blank` line if, in some vote on a settled range, it differs from the trusted bytes in more than one byte per 512, rounded up, and only where they're 0x00, or only where they're 0xFF. Where a copy ends inside a block, each part is a vote of its own. The lines come in the replicas' order, between the file's `reprocessed` and `unsettled` lines.

### Reprocessing
- If most copies were reprocessed alike, they win, even if they're newer. The original is then reported as reprocessed, or as damaged if only its header differs. An edited header is withheld if two originals share a time.
- For `rewritten_throughout`, another copy is on a copy's side only if it's closer to it than to one of the other edition, by the share that was rewritten.
- Beyond rule 5, a majority is withheld if all its copies seem reprocessed or can't be told from one that does by the same sign, or if it sets one edition against another and it isn't clear that the loser is the reprocessed one. Two copies whose junk together fills over two thirds of a file look like that too. So do a reprocessed copy and two originals, if one of those is a third blank.
- For rule 5, a majority is withheld unless two of its copies lack the sign `rewritten_throughout`. Copies were outvoted together if there's one range of the file where they all voted and lost to a majority. They needn't agree there, any difference counts, and that range may be earlier, later or itself withheld. This gives no copy a sign, and it takes at least five copies.
- One of just two editions may second the other. So where only two copies can be read, and they differ throughout, the blocks that they share are settled, though the file isn't.

### Failing disks
- A read is at most 1 MiB, and one that fails or runs out of time is made again in blocks. In a survey, the copy only loses the blocks that fail then.
- A rebuild counts those blocks from the start of the MiB, and doesn't repeat a read of one block or less. Once a block has failed by itself, it reads no more of that range from that copy, which is still tried for other ranges.
- The read of many blocks counts in a row of timeouts, as do its retries. So two stalled blocks at the start of a MiB cost a copy the rest of its votes. An error or an empty read neither counts nor ends the row.
- A survey still lists a replica that it has given up on, and opens its copies. Their lengths count, an empty one votes, and a lone tail is `unchecked`. A rebuild doesn't open them.
- A replica counts as `failed` for a file if it was a range's turn to be read from it, even if it's gone or had been given up on.
- No error at a recorded path stops a rebuild, not even a loop of links, and nor does one in opening a PLACE. A top folder that can't be opened is tried again for each file, and no copy is read until it opens.
- Running out of file descriptors stops a rebuild with 2, even at a replica. So does an error in finding `/`, the working folder, FOLDER or FOLDER2.
- Reading goes through the kernel's cache, and may update access times unless the disks are mounted `ro` or `noatime`.

### What a survey covers
- A first replica that's named `rebuild` has to be written `./rebuild`.
- A symbolic link to a file is followed, wherever it leads. A link to a folder is followed only where another replica has a real folder. What other replicas have at a gap's path is still surveyed.
- A name that's listed but leads to no file in any replica, such as a dangling link or a path that's too long for Linux, is an unsettled file.
- A recipe is about files' bytes. It leaves out empty folders, owners, modes and times.
- A survey that finds no file names its gaps on standard error.

### Where a command may write
- For rule 8, a replica has all that its links lead to, even by a chain of links or at a name that has no file yet. A link to `/` doesn't count, since it would leave nowhere to write.
- In a rebuild, each PLACE is a replica, and so is each recorded path, even if it's gone. A PLACE from an earlier run isn't remembered.
- Two folders overlap if one is, holds or lies in the other. In a replica's path, a name that can't be looked up counts as missing, as does a link that leads into a loop, so a folder that holds that name or lies below it still overlaps.
- The search for links lists every folder once before a command starts. It also misses a link that can't be read or whose full path is over 4,095 bytes, and a replica's folder that's mounted a second time below FOLDER or FOLDER2.
- The only file that a recipe replaces is an earlier recipe or an empty one. If that turns out to be one of the copies, even by a hard link, the survey stops there and saves nothing. A link that the search missed may come to lead to a new recipe, and if the survey can't reach it either, the empty file or old recipe there may be replaced.
- The recipe's path can't go through a link in the second replica, even to `/`, nor FOLDER2's through one in FOLDER. The runtime denies those.
- A survey that's killed leaves the old recipe or the whole new one. It may leave a hidden draft beside it, which the next one replaces.

### Rebuilding
- Nothing is written if the recipe has a bad line or no file. A line is also bad if it's blank, names a replica twice or one that the header doesn't have, has a `settled` that its ranges contradict, or has a path with an empty or `.` part.
- A replica's relative path starts at the working folder.
- `--at` is split at its last `=`. Nothing is written if it isn't NAME=PLACE, a name isn't in the recipe or is given twice, or a PLACE isn't a folder or a link to one. A PLACE that can't be looked up "isn't a folder". One that's empty, or can't be opened or read, is accepted, and its replica fails.
- Two replicas may swap places or share one. They're still tried separately, each with its own count of timeouts, and the report uses the recipe's names. A killed rebuild may be finished with other `--at` options, or none.
- No copy is read for a file that's kept, is blocked in FOLDER, or is unsettled when there's no `--salvage`. A blocked file isn't salvaged.
- A rebuild follows no link below its folders. So a file is blocked by a link at its path, by a link or a file where it needs a subfolder, and by a file that's there but can't be read.
- What's in FOLDER under an unsettled file's name is ignored, as is an earlier salvage of a file that can now be rebuilt.
- An identical earlier salvage counts as salvaged. A better salvage doesn't replace an earlier one, so the file is `blocked` until that's moved away. A salvage's zeros take no room on a disk that has holes, but a later run reads them all.
- A new file gets the oldest modification time of the copies that supplied it, while a kept file and an identical salvage keep their times. New files and folders get the usual mode, less the umask.
- FOLDER and FOLDER2 are made even if nothing goes in them, and may themselves be links. A subfolder is only made for a file that's ready to go in it.
- A draft is named `.three-copies-`, its recipe's SHA-256 and 32 random hex digits, which an earlier version's lacks. Only a rebuild from the same recipe removes one that a kill left, and only if it may list that folder and read the draft.
- Two rebuilds take turns if they were given the same folder, as FOLDER or FOLDER2, but not if one's lies below the other's. If both have a file for one path, the first to finish it gets the name. The other's is kept or salvaged if it's the same, and is otherwise blocked.
- On a disk that has neither hard links nor a rename that refuses to replace, a file that arrives at the last moment could be replaced.
- A rebuild that stops with 2 prints no report. The files that it had finished stay.
- A gap at a replica's top has an empty path, so its line is `gap          : unlisted`.
