// Each copy is its blocks with spaces between them. The block - is absent, and _ is a zero byte.
fn signs_of(copies: [Str], seconds: [Int] = [0, 0, 0, 0, 0]) -> List<Sign?> {
  blocks = copies.map(text => text.split(' ').map(block => block.replace("_", "\0")))
  var evidence = Evidence.new(copies.size)
  for block in 0..blocks[0].size {
    readings = blocks.map(held => reading_of(held[block]))
    evidence.add(block, readings, votes.cast(readings))
  }

  evidence.signs(seconds.map(time => FileTime.from_seconds(time)))
}

fn reading_of(block: Str) -> Reading {
  if block == "-" { :absent(:past_end) } else { :bytes(block.bytes) }
}

const original = "aaa bbb ccc ddd"
const rewritten: Sign? = :rewritten_throughout

test "specks, blanks and a few bad blocks are damage" {
  damaged = each("aXa bXb cXc dXd", "___ ___ c__ ___", "aaa XYZ ccc XYZ", "XYZ - - -")
  expect signs_of([original, damaged, original]) == [none, none, none]
}

test "copies that each have a different bad third are all just damaged" {
  copies: List<Str> = ["XX XX cc dd ee ff", "aa bb YY YY ee ff", "aa bb cc dd ZZ ZZ"]
  expect signs_of(copies) == [none, none, none]
}

test "a copy with new contents in most blocks seems reprocessed" {
  expect signs_of([original, "aaa BBB CCC DDD", original]) == [none, rewritten, none]
}

test "of just two copies, neither is the odd one out" {
  expect signs_of([original, "AAA BBB CCC DDD", "- - - -"]) == [none, none, none]
}

test "the original isn't blamed where its fellows are truncated" {
  reprocessed = "AAA BBB CCC DDD EEE"
  expect signs_of([
    "aaa bbb ccc - -",
    "aaa bbb ccc - -",
    "aaa bbb ccc ddd eee",
    reprocessed,
    reprocessed,
  ]) == [none, none, none, rewritten, rewritten]
}

type Wear = kept | lost | blank | speckled

fn worn(text: Str, wear: [Wear]) -> Text {
  blocks = text.split(' ').list()
  List
    .filled_by(blocks.size, at => match wear[at] {
      :kept => copy blocks[at]
      :lost => "-"
      :blank => "___"
      :speckled => "X{blocks[at][1..]}"
    })
    .join(" ")
}

test "worn originals, however many, don't hide a reprocessed copy" (wears: List<[Wear; 4]>) {
  others = wears.map(wear => worn(original, wear))
  reprocessed = each("AAA BBB CCC DDD", "aaa BBB CCC DDD")
  copies: List<Str> = [reprocessed, original, original] + others.map(text => text[..])
  signs = signs_of(copies, copies.map(_ => 0))
  expect signs[0] == rewritten and signs[1..].all(sign => sign is none)
}

test "a copy that only has what both editions share takes no side" {
  stub = "aaa - - -"
  copies: List<Str> = ["aaa BBB CCC DDD", original, original, "- bbb ccc ddd", stub, stub, stub]
  expect signs_of(copies, copies.map(_ => 0))[0] == rewritten
}

test "a truncated or unreadable original still takes the original's side" {
  stub = each("aaa - - -", "- - - ddd")
  reprocessed = "AAA BBB CCC -"
  expect signs_of([original, stub, stub, reprocessed, reprocessed])[0] is none
}

test "a short original isn't blamed because its fellows have gone blank further on" {
  blanked = "aaa bbb ccc ___ ___ ___ ___"
  reprocessed = "AAA BBB CCC DDD EEE FFF GGG"
  expect signs_of(["aaa bbb ccc - - - -", blanked, blanked, reprocessed, reprocessed])[0] is none
}

test "in an even split, either side may have been reprocessed" {
  reprocessed = "AAA BBB CCC DDD"
  expect signs_of([original, original, reprocessed, reprocessed]).all(sign => sign == rewritten)
}

test "a new header is an edit only if the copy is later than two that share a time" {
  copies: List<Str> = [original, original, "AAA bbb ccc ddd"]
  expect signs_of(copies, [100, 101, 900]) == [none, none, :header_edited]
  expect signs_of(copies, [100, 100, 100]) == [none, none, none]
  expect signs_of(copies, [100, 500, 900]) == [none, none, none]
  expect signs_of(copies, [900, 900, Int.min_value()]) == [none, none, none]
}

test "a later time doesn't turn damage into an edit" {
  damaged = each("aXa bbb ccc ddd", "___ bbb ccc ddd", "aaa XYZ ccc ddd")
  expect signs_of([original, original, damaged], [100, 100, 900]) == [none, none, none]
}

test "a block of 4,096 bytes may have eight specks" {
  good = List.filled(4096, u8(7))
  var speckled = copy good
  for at in 0..8 { speckled[at * 3] = 9 }
  expect looks_like_decay(good, speckled)
  speckled[4095] = 9
  expect not looks_like_decay(good, speckled)
}
