const names: List<Text> = ["a", "disk=1", "disk"]

test "each place goes to the replica that's named before the last =" {
  expect read_moves([], names) == [none, none, none]
  expect read_moves(["disk=1=clone"], names) == [none, "clone", none]
  expect read_moves(["disk=1", "a=1"], names) == ["1", none, "1"]
}

test "an option needs something on each side of its last =" {
  option = each("", "a", "=", "a=", "=clone", "disk=1=")
  expect read_moves([option], names) fails BadMove { mistake: :malformed, .. }
}

test "a name has to be exact" {
  name = each("./a", "a/", "A", " a", "a=", "dis")
  expect read_moves(["{name}=clone"], names) fails BadMove { mistake: :unknown_name, .. }
}

test "a name can't be given twice, even with the same place" {
  options: List<Text> = ["a=clone", "disk=other", each("a=clone", "a=other")]
  expect read_moves(options, names) fails BadMove { mistake: :repeated_name, .. }
}
