// Each row is the votes on one byte: a digit for a version, or ! for a read error.
fn rulings(rows: [Str]) -> List<Ruling> {
  var ledger = Ledger.new()
  for at, row in rows {
    ledger.record(at + 1, row.bytes.map(byte => vote_from(byte)))
  }

  Recipe.new(ledger, rows[0].size).steps.map(step => step.ruling)
}

fn vote_from(byte: u8) -> Vote {
  if byte == '!' { :absent(:unreadable) } else { :version(Int(byte - '0')) }
}

test "an intact copy is the source of the whole file" {
  expect rulings(["000", "011", "010"]) == [:source(2), :source(2), :source(2)]
}

test "a file is pieced together when every copy is damaged" {
  expect rulings(["011", "010", "002"]) == [:source(1), :source(0), :source(0)]
}

test "an unsettled range says why" {
  expect rulings(["012", "0!!", "!!!", "0!2"]) == [
    :unsettled(:no_majority),
    :unsettled(:too_few_copies),
    :unsettled(:too_few_copies),
    :unsettled(:no_majority),
  ]
}
