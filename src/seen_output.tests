// Reads a survey's recipe and tally back, without the program's own types.
import json { Json }

pub data SeenFile { size: Int, settled: Bool, copies: List<SeenCopy>, ranges: List<SeenRange> }
pub data SeenCopy { replica: Text, findings: List<Text>, link_to: Text?, sign: Text? }

pub data SeenRange {
  offset: Int,
  length: Int,
  source: Text?,
  sha256: Text?,
  versions: List<List<Text>>,
  unreadable: List<Text> = [],
  unchecked: List<Text> = [],
}

pub SeenFile is Json

pub fn SeenFile.range_at(self, at: Int) -> SeenRange {
  @ranges.first_where(range => at < range.offset + range.length) else panic("it's past the end")
}

pub fn cell(report: Str, title: Str, column: Int) -> Int? {
  row = try report.lines().first_where(line => line.starts_with("{title} "))
  (try row[title.size..].words().get(column)).to_int()
}
