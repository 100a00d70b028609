import system { FakeDisk }
import tasks
import ./aging_disk { AgingDisk }
import ./compare { Sizes }
import ./sample_survey { replicas_named, survey_in }

with Fs, Disk, FileInfo, FileControl = FakeDisk.new()

// Surveys these copies of a file f, in replicas named 0, 1 and so on.
fn survey_and_notices(copies: [List<u8>], sizes: Sizes) -> (Survey, List<Text>) {
  for index, held in copies { Fs.write_file("{index}/f", held) }
  replicas = replicas_named("0 1 2 3 4".words().list()[..copies.size])
  surveyed = survey_in(replicas, sizes)
  var report = Report.new()
  report.add_file(replicas, surveyed)
  (surveyed, report.notices.lines().map(line => copy line))
}

fn blank_line(replica: Int) -> Text {
  "blank        f: the majority is blank where {replica} has data"
}

// Has the trusted bytes that `held` differs from, in one vote.
fn overruling_bytes(trusted: [u8], held: [u8]) -> List<u8> {
  var found = List<u8>()
  for at, byte in trusted {
    if byte != held[at] { found.push(byte) }
  }

  found
}

// Works from NOTES.md's words, the files' own bytes and the recipe's sources.
fn lost_to_blanks(held: [u8], copies: [List<u8>], surveyed: Survey, block_size: Int) -> Bool {
  for step in surveyed.recipe.steps {
    :source(source) = step.ruling else continue
    for block in 0..held.size by block_size {
      (start, end) = (max(block, step.span.start), min(block + block_size, step.span.end))
      if not (start < end <= held.size) { continue }
      found = overruling_bytes(copies[source][start..end], held[start..end])
      is_blank = found.all(byte => byte == 0x00) or found.all(byte => byte == 0xff)
      if is_blank and found.size > (end - start + 511) / 512 { return true }
    }
  }

  false
}

table Filling | byte: u8 {
  zero        | 0x00
  ones        | 0xff
  image       | 0x78
}

type UpToEight = Int where 1 <= it <= 8

test "the blank lines match a model" (
  editions: [[Filling; 8]; 2],
  picks: [(Bool, UpToEight?); 5],
  block_size: UpToEight,
  window_size: UpToEight,
) {
  copies = picks[..each(3, 5)].map(((is_second, length)) => {
    editions[Int(is_second)][..length else 8].map(filling => filling.byte)
  })

  (surveyed, notices) = survey_and_notices(copies, Sizes { block_size, window_size })
  var expected = notices.filter(line => line.starts_with("reprocessed"))
  for replica, held in copies {
    if surveyed.sign_of(replica) is none and lost_to_blanks(held, copies, surveyed, block_size) {
      expected.push(blank_line(replica))
    }
  }

  expect notices == expected + notices.filter(line => line.starts_with("unsettled"))
}

test "a blank line takes more than one byte for each 512 that were voted on, rounded up" {
  (size, specks) = each((512, 1), (513, 2), (4096, 8))
  extra = each(0, 1)
  blank = List.filled(size, u8(each(0x00, 0xff)))
  held = List.filled(specks + extra, u8('x')) + blank[specks + extra..]
  expect survey_and_notices([blank, held, blank], Sizes { block_size: 4096 }).1
    == List.filled(extra, blank_line(1))
}

test "blanks are reported if they only win once a copy that changed has lost its vote" {
  texts: List<Str> = ["xxbbccdd", "\0\0bbccdd", "\0\0~~~~~~", "xxbbccdd"]
  ((_, notices), _) = tasks.all(
    () => with Disk = AgingDisk {} {
      survey_and_notices(texts.map(text => copy text.bytes), Sizes { block_size: 2 })
    },
    () => {
      _ = tasks.sleep(5s)
      io.open_to_write("0/f", durable: false).write_at(0, "XX")
    },
  )

  expect notices == ["stalled      f: gave up on the copy in 2", blank_line(3)]
}
