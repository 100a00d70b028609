# Notes

## Open questions
- **Are two files on one disk independent?** The spec only rules out links, so they vote separately. Reflinks, and one export that's mounted twice, can't be told from real copies.
- **Did two copies lose their tails, or did the third gain one?** A missing tail is an absent vote, so a file is as long as its longest copy, and a tail that only one copy has is unsettled.
- **Should two copies that are zeroed in the same place outvote a third?** They do, as the spec's rule says. The recipe shows who was outvoted.

## Rules that must always hold
1. I'm never told to trust a range unless at least two independent copies agree on it, and they're a majority of those that could be read.
2. Links to one file cast one vote.
3. A recipe covers every byte of a file exactly once, with a source or as a range that it can't settle.
4. A read error or a missing tail is an absent vote. It never counts for or against any bytes.
5. A rebuilt file is never a splice of the original and a copy that seems reprocessed.
6. Whatever couldn't be read or settled is reported, and never passed over in silence.
7. A survey never changes my replicas.
