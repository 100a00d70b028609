# Notes

## Rules that must always hold
1. I'm never told to trust a range unless at least two independent copies agree on it, and they're a majority of those that could be read. Links to one file cast one vote.
2. A recipe covers every byte of a file exactly once, with a source or as a range that it can't settle.
3. A read error, a missing tail and bytes that were given up on are absent votes. They never count for or against any bytes.
4. A rebuilt file is never a splice of the original and a copy that seems reprocessed. README.md gives the splices that remain.
5. A copy that was rewritten throughout is never the only witness for a range that I'm told to trust, and copies that were outvoted together never settle another range by themselves.
6. Nothing is passed over in silence. I'm told of whatever couldn't be read or settled or was given up on, and of every file in the recipe that isn't rebuilt or kept.
7. A survey that found no file never says that all is well, or costs me my last recipe.
8. Neither command ever changes my replicas. A rebuild never replaces a file of mine, or writes files outside the folders that I named.
9. A file that a rebuild puts under its name in FOLDER is whole and has the recipe's hashes for that name. That holds wherever its bytes were read, and even if a copy changes meanwhile, another rebuild is running or the power fails.

## Other rules
### Surveying
- Two files on one disk vote separately. So do reflinks, and the files of one export that's mounted twice, which can't be told from real copies.
- A file is as long as its longest copy, and a tail that only one copy has is unsettled, even if that copy seems reprocessed.
- Two copies that are zeroed in the same place outvote a third. Only the survey's report has the `blank` line, so a rebuild doesn't repeat it.
- Where a copy ends inside a block, each part is a vote of its own for the `blank` line, with its own allowance of bytes. An unsettled range never gives that line.
- If most copies were reprocessed alike, they win, even if they're newer. The original is then reported as reprocessed, or as damaged if only its header differs. An edited header is withheld if two originals share a time.
- A doubtful majority is withheld, as `may_be_reprocessed`: if all its copies seem reprocessed or can't be told from one that does, or if it sets one edition against another and it isn't clear that the loser is the reprocessed one. Two copies whose junk together fills over two thirds of a file look like that too. So do a reprocessed copy and two originals, if one of those is a third blank.
- One of just two editions may second the other. So where only two copies can be read, and they differ throughout, the blocks that they share are settled, though the file isn't.
- A read error costs a copy only the blocks that fail when they're read one at a time. A read that takes over 30 seconds is an error. A read is at most 1 MiB.
- The read of many blocks counts in a row of timeouts, as do its retries. So two stalled blocks at the start of a MiB cost a copy the rest of its votes. An error or an empty read neither counts nor ends the row.
- A replica that's been given up on is still listed, and its copies are still opened. Their lengths count, an empty one votes, and a lone tail is `unchecked`.
- A copy that ends inside a block votes on the part that it has.
- A copy that can't be opened, or that changes while it's read, has no votes. Its length still counts, if it's known. If one copy changes and one is given up on, neighboring ranges may have the same votes.
- An empty file is settled only if two independent copies are empty.
- The tally counts the whole of a block as outvoted, however few of its bytes are wrong.
- A symbolic link to a file is followed, wherever it leads. A link to a folder is followed only where another replica has a real folder, and is otherwise reported as skipped, as are pipes, sockets and devices.
- A name that's listed but leads to no file in any replica, such as a dangling link or a path that's too long for Linux, is an unsettled file.
- A recipe is about files' bytes. It leaves out empty folders, owners, modes and times.
- The recipe can't be in a replica, where one of its links leads, or below a folder that it links to, even by a chain of links or to a name that has no file yet. The only file that it replaces is an earlier recipe or an empty one. If that turns out to be one of the copies, even by a hard link, the survey stops there and saves nothing.
- For rule 8, a replica has all that its links lead to, except by a link to `/`, which would leave nowhere for the recipe. The survey goes on where the search for links can't, so a link that the search missed may come to lead to a new recipe. If the survey can't reach it either, the empty file or old recipe that it leads to may be replaced.
- The recipe's path can't go through a link in the second replica, even to `/`, nor FOLDER2's through one in FOLDER. The runtime denies those.
- A survey that's killed leaves a hidden draft beside the recipe, which the next one replaces.
- The report warns of replicas that share a file system.
- Reading goes through the kernel's cache, and may update access times unless the disks are mounted `ro` or `noatime`.

### Rebuilding
- A recipe's line is also malformed if it's blank, names a replica twice or one that the header doesn't have, has a `settled` that its ranges contradict, or has a path with an empty or `.` part.
- A replica counts as `failed` for a file if it was a range's turn to be read from it, even if it's gone or had been given up on. One that's been given up on isn't opened again.
- A range is read a MiB at a time, and a MiB that fails is read again in blocks, counted from its start. A read of one block or less has already failed by itself, and isn't repeated.
- A settled file that's blocked in FOLDER isn't read or salvaged. A file that's there but can't be read blocks it too.
- What's in FOLDER under an unsettled file's name is ignored, as is an earlier salvage of a file that can now be rebuilt.
- A better salvage doesn't replace an earlier one. The file is `blocked` until the old one is moved away.
- A kept file and an identical salvage keep their times. New files and folders get the usual mode, less the umask.
- FOLDER and FOLDER2 are made even if nothing goes in them, and may themselves be links. A subfolder is only made for a file that's ready to go in it.
- "Overlaps" covers the place of a replica that's gone, and where a dangling link would lead.
- For rule 8, each PLACE is a replica, with all that it links to, and so is each recorded path. A PLACE from an earlier run isn't remembered.
- In a replica's path, a name that can't be looked up counts as missing, as does a link that leads into a loop. So a folder that holds that name, or lies below it, overlaps the replica.
- Running out of file descriptors stops a rebuild with 2, even at a replica. So does an error in finding `/`, the working folder, FOLDER or FOLDER2.
- If a replica's top folder can't be opened at the start, it's tried again for each file, and no copy is read until it opens.
- Two replicas that are given one PLACE are still tried separately, and each has its own count of timeouts.
- A PLACE that can't be looked up "isn't a folder". One that's empty, or can't be opened or read, is accepted, and its replica fails.
- A draft is named `.three-copies-`, its recipe's SHA-256 and 32 random hex digits, which an earlier version's lacks. Only a rebuild from the same recipe removes one that a kill left, and only if it may list that folder and read the draft.
- If one rebuild's folder lies below another's, neither waits.
- If two rebuilds have a file for the same path, the first to finish it gets the name. The other's is kept or salvaged if it's the same, and is otherwise blocked.
- A rebuild that stops with 2 prints no report. The files that it had finished stay.
- A gap at a replica's top has an empty path, so its line is `gap          : unlisted`.
