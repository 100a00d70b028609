import server/scenarios
import ./machine { expect_report }

// Each row is the votes on one byte: a digit for a version, or ! for a read error.
fn rulings(rows: [Str], diagnosis: Diagnosis = Diagnosis.new([none, none, none])) -> List<Ruling> {
  var ledger = Ledger.new()
  for at, row in rows {
    ledger.record(at + 1, row.bytes.map(byte => vote_from(byte)))
  }

  Recipe.new(ledger, diagnosis).steps.map(step => step.ruling)
}

fn vote_from(byte: u8) -> Vote {
  if byte == '!' { :absent(:unreadable) } else { :version(Int(byte - '0')) }
}

test "an intact copy is the source of the whole file" {
  expect rulings(["000", "011", "010"]) == [:source(2), :source(2), :source(2)]
}

test "a file is pieced together when every copy is damaged" {
  expect rulings(["011", "010", "002"]) == [:source(1), :source(0), :source(0)]
}

test "an unsettled range says why" {
  expect rulings(["012", "0!!", "!!!", "0!2"]) == [
    :unsettled(:no_majority),
    :unsettled(:too_few_copies),
    :unsettled(:too_few_copies),
    :unsettled(:no_majority),
  ]
}

test "a reprocessed copy votes, but is never a source" {
  diagnosis = Diagnosis.new([:header_edited, none, none])
  expect rulings(["011", "00!", "010"], diagnosis) == [:source(1), :source(1), :source(2)]
}

test "reprocessed copies don't settle a range by themselves" {
  diagnosis = Diagnosis.new([none, none, :header_edited, :header_edited])
  expect rulings(["0000", "!!22"], diagnosis) == [:source(0), :unsettled(:may_be_reprocessed)]
}

test "a rewritten copy is never the second vote, but one with an edited header may be" {
  diagnosis = Diagnosis.new([none, :rewritten_throughout, :header_edited])
  expect rulings(["00!", "0!0", "000"], diagnosis)
    == [:unsettled(:may_be_reprocessed), :source(0), :source(0)]
}

test "a rewritten copy still counts toward and against a majority" {
  diagnosis = Diagnosis.new([none, none, :rewritten_throughout, none, none])
  expect rulings(["00034", "0023!"], diagnosis) == [:source(0), :unsettled(:no_majority)]
}

test "of two editions, neither outvotes the other unless only the loser seems reprocessed" {
  rivals: List<(Size, Size)> = [each((0, 1), (1, 0))]
  withheld = Ruling.unsettled(:may_be_reprocessed)
  expect rulings(["010", "011"], Diagnosis.new([none, none, none], rivals)) == [withheld, withheld]
  expect rulings(["010", "011"], Diagnosis.new([none, :header_edited, none], rivals))
    == [:source(2), withheld]
}

test "a defeat counts whether it's earlier, later or itself withheld, but only by a majority" {
  unsigned = Diagnosis.new([none, none, none, none, none])
  withheld = Ruling.unsettled(:may_be_reprocessed)
  expect rulings(["!!!33", "00034", "0!!33"], unsigned) == [withheld, :source(0), withheld]
  expect rulings([each("00233", "0003!"), "!!!33"], unsigned)[1] == :source(3)

  edited = Diagnosis.new([:header_edited, :header_edited, :header_edited, none, none])
  expect rulings(["00033", "!!!33"], edited) == [withheld, withheld]
}

const cut_short = "aaaabbbbccccddddeeeeffffgggg"
const same_ending = "aaaabbbbccccddddeeeeffffggggHHHH"
const rewritten = "AAAABBBBCCCCDDDDEEEEFFFFGGGGHHHH"

test "a block that was overwritten from a rewritten copy isn't settled by it" with scenarios {
  report = """
    reprocessed  m31.fits: the copy in c has other contents throughout
    unsettled    m31.fits: 4 of 32 bytes (the majority may be reprocessed)

                       a  b   c
    reprocessed files  0  0   1
    short files        1  0   0
    unconfirmed files  0  1   0
    outvoted bytes     0  0  28

    1 file: 0 settled, 1 unsettled
    """
  expect_report([cut_short, same_ending, rewritten], "--block-size 4", 3, report)
}

test "a block that reprocessing left alone is settled by two originals" with scenarios {
  report = """
    reprocessed  m31.fits: the copy in c has other contents throughout

                       a  b   c
    intact files       1  1   0
    reprocessed files  0  0   1
    outvoted bytes     0  0  28

    1 file: 1 settled, 0 unsettled
    """
  expect_report([same_ending, same_ending, rewritten], "--block-size 4", 1, report)
}

test "two rewritten copies are no better a witness than one" with scenarios {
  report = """
    reprocessed  m31.fits: the copy in c has other contents throughout
    reprocessed  m31.fits: the copy in e has other contents throughout
    unsettled    m31.fits: 4 of 32 bytes (the majority may be reprocessed)

                       a  b   c  d   e
    reprocessed files  0  0   1  0   1
    short files        1  0   0  1   0
    unconfirmed files  0  1   0  0   0
    outvoted bytes     0  0  28  0  28

    1 file: 0 settled, 1 unsettled
    """
  expect_report(
    [cut_short, same_ending, rewritten, cut_short, rewritten],
    "--block-size 4",
    3,
    report,
  )
}

test "two originals settle a block that a third has lost, and a rewritten copy shares"
    with scenarios {
  report = """
    reprocessed  m31.fits: the copy in c has other contents throughout

                       a  b   c  d
    intact files       0  1   0  1
    reprocessed files  0  0   1  0
    short files        1  0   0  0
    outvoted bytes     0  0  28  0

    1 file: 1 settled, 0 unsettled
    """
  expect_report([cut_short, same_ending, rewritten, same_ending], "--block-size 4", 1, report)
}
