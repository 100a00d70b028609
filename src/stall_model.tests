// Works out from README.md and NOTES.md what's read from one replica on an AgingDisk, with blocks
// of one byte.

// Repeating a case makes long rows of stalls common.
pub table Sector | text: Str {
  good           | "x"
  failing        | "!"
  ending         | "$"
  stalled        | "~"
  also_stalled   | "~"
  more_stalled   | "~"
}

// `votes` says which of the copy's bytes were read, and `gave_up_on` is in the report's words.
pub data Outcome { votes: List<Bool>, gave_up_on: Text? }

pub data ModelDisk { reads: Int = 0, copy_row: Int = 0, replica_row: Int = 0 }

pub fn ModelDisk.survey(edit self, text: Str) -> Outcome {
  was_given_up = @replica_row == 10
  @copy_row = 0
  is_whole = @read(text)
  var votes = List<Bool>()
  for at in 0..text.size { votes.push(is_whole or @read(text[at..at + 1])) }

  @outcome(votes, was_given_up)
}

// Each range is read a window at a time, and has one vote, which says whether it was given.
pub fn ModelDisk.rebuild(edit self, ranges: [Text], window_size: Int) -> Outcome {
  was_given_up = @replica_row == 10
  @copy_row = 0
  var votes = List<Bool>()
  for text in ranges { votes.push(@give(text, window_size)) }
  @outcome(votes, was_given_up)
}

fn ModelDisk.give(edit self, text: Str, window_size: Int) -> Bool {
  for start in 0..text.size by window_size {
    window = text[start..].first_bytes(window_size)
    if @read(window) { continue }
    if window.size == 1 { return false }
    for at in 0..window.size {
      if not @read(window[at..at + 1]) { return false }
    }
  }

  true
}

fn ModelDisk.outcome(self, votes: [Bool], was_given_up: Bool) -> Outcome {
  var outcome = Outcome { votes, gave_up_on: none }
  if @copy_row == 3 { outcome.gave_up_on = "the copy in" }
  if @replica_row == 10 and not was_given_up { outcome.gave_up_on = "the replica" }
  outcome
}

fn ModelDisk.read(edit self, text: Str) -> Bool {
  if @copy_row == 3 or @replica_row == 10 { return false }

  @reads += 1
  if text.has('~') {
    @copy_row += 1
    @replica_row += 1
  } else if not text.has('!') and not text.starts_with("$") {
    (@copy_row, @replica_row) = (0, 0)
    if text.has('$') { @reads += 1 }  // `read_at` asks the disk for the rest.
  }

  text.bytes.all(byte => byte == 'x')
}
