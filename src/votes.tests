// Each character is what one copy holds. ! is a read error, and - is a missing tail.
fn winner(copies: Str) -> Vote? {
  readings = List.filled_by(copies.size, at => reading_of(copies.bytes[at..at + 1]))
  majority(cast(readings))
}

fn reading_of(byte: [u8]) -> Reading {
  match byte[0] {
    '!' => :absent(:unreadable)
    '-' => :absent(:past_end)
    else => :bytes(byte)
  }
}

test "two copies outvote one" {
  expect winner(each("aaa", "aab", "aba")) == :version(0)
  expect winner("baa") == :version(1)
}

test "a tie or a plurality isn't a majority" {
  expect winner(each("abc", "aabb", "aabc", "aabcd", "ab!")) is none
}

test "absent votes don't count against a majority" {
  expect winner(each("aa!", "aa-", "aa!!!", "aab-!")) == :version(0)
}

test "absent votes don't agree with anything, or with each other" {
  expect winner(each("", "a", "a!!", "a--", "!!!", "---")) is none
}
