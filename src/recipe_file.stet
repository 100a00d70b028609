// Formats the recipe file, which has a JSON object on each line. README.md describes them.
import codec
import json { Json }
import sha256 { sha256_of }
import system
import ./diagnosis { Sign }
import ./findings { Finding, health_of }
import ./recipe { Doubt, Step }
import ./replicas { Replica }
import ./survey { Survey, has_witness }
import ./votes { Vote }
import ./walk { Gap }

pub const first_bytes = `{"type":"survey",`

pub type Line = survey(Header) | file(File) | gap(GapEntry)
pub Line is Json { tag = :member("type") }

pub data Header { block_size: Int, replicas: List<ReplicaEntry> }
pub data ReplicaEntry { name: Text, path: Text, path_hex: Text? }

pub data File {
  path: Text,
  path_hex: Text?,
  size: Int,
  settled: Bool,
  copies: List<CopyEntry>,
  ranges: List<Range>,
}

pub data CopyEntry {
  replica: Text,
  findings: List<Finding>,
  sign: Sign?,
  link_to: Text?,
  error: Text?,
}

// `versions` groups the replicas that hold the same bytes.
pub data Range {
  offset: Int,
  length: Int,
  source: Text?,
  sha256: Text?,
  unsettled: Doubt?,
  versions: List<List<Text>>,
  unreadable: List<Text> = [],
  unchecked: List<Text> = [],
}

pub Range is Json { omits_defaults = true }

pub data GapEntry {
  path: Text,
  path_hex: Text?,
  reason: Text,
  replica: Text? = none,
  error: Text? = none,
}

pub fn header_line(replicas: [Replica], block_size: Int) -> Text {
  entries = replicas.map(replica => ReplicaEntry {
    name: replica.name,
    path: replica.real_path,
    path_hex: hex_if_needed(replica.real_path),
  })

  encode(:survey(Header { block_size, replicas: entries }))
}

pub fn file_line(replicas: [Replica], survey: Survey) -> Text {
  encode(:file(file_entry(replicas, survey)))
}

fn file_entry(replicas: [Replica], survey: Survey) -> File {
  require replicas.size == survey.holdings.size
  claim result.size == survey.recipe.size and result.ranges.size == survey.recipe.steps.size
  claim every index, step in survey.recipe.steps {
    is_range_for(result.ranges[index], step, replicas, survey)
  }

  claim if result.settled {
    every range in result.ranges { range.source is not none }
  }

  claim result.copies.size == replicas.size
  claim every replica, entry in result.copies {
    entry.replica == replicas[replica].name
      and entry.findings == health_of(survey, replica).findings
  }

  claim every copies: List<List<u8>> {
    if survey.is_true_to(copies) {
      every range in result.ranges { can_be_followed(range, replicas, survey.voters, copies) }
    }
  }

  File {
    path: survey.path,
    path_hex: hex_if_needed(survey.path),
    size: survey.recipe.size,
    settled: survey.is_settled(),
    copies: List.filled_by(replicas.size, replica => copy_entry(replicas, survey, replica)),
    ranges: survey.recipe.steps.map(step => range_of(step, replicas, survey)),
  }
}

spec fn is_range_for(range: Range, step: Step, replicas: [Replica], survey: Survey) -> Bool {
  range.offset == step.span.start
    and range.offset + range.length == step.span.end
    and match step.ruling {
      :source(voter) => range.unsettled is none
        and survey.voters.get(voter) is some(owner)
        and replicas.get(owner) is some(replica)
        and range.source == replica.name
      :unsettled(doubt) => range.source is none and range.unsettled == doubt
    }
}

// Whoever reads the range from the replica that it names gets bytes that have its checksum, and
// that another voter holds too.
spec fn can_be_followed(
  range: Range,
  replicas: [Replica],
  voters: [Size],
  copies: [List<u8>],
) -> Bool {
  end = range.offset + range.length
  range.source is none or any source, replica in replicas {
    range.source == replica.name
      and has_witness(source, voters, range.offset, end, copies)
      and range.sha256 is some(hex)
      and codec.hex_decoded(hex) == some(sha256_of(copies[source][range.offset..end]))
  }
}

pub fn gap_line(replicas: [Replica], path: Str, gap: Gap) -> Text {
  reason = match gap {
    :unlisted(_, _) => "unlisted"
    :folder_link => "folder_link"
    :special_file => "special_file"
  }

  var entry = GapEntry { path, path_hex: hex_if_needed(path), reason }
  if gap is :unlisted(replica, error) {
    entry.replica = replicas[replica].name
    entry.error = error.name
  }

  encode(:gap(entry))
}

fn copy_entry(replicas: [Replica], survey: Survey, replica: Size) -> CopyEntry {
  holding = survey.holdings[replica]
  CopyEntry {
    replica: replicas[replica].name,
    findings: health_of(survey, replica).findings,
    sign: survey.sign_of(replica),
    link_to: if holding is :link(to) { copy replicas[to].name } else { none },
    error: if holding is :unusable(reason) { copy reason.name } else { none },
  }
}

fn range_of(step: Step, replicas: [Replica], survey: Survey) -> Range {
  claim is_range_for(result, step, replicas, survey)
  claim every copies: List<List<u8>> {
    if survey.is_true_to(copies) and survey.recipe.steps.has(step) {
      can_be_followed(result, replicas, survey.voters, copies)
    }
  } by {
    if step.ruling is :source(voter) { survey.source_has_a_witness(step, voter, copies) }
  }

  voter_names = survey.voters.map(replica => replicas[replica].name[..])
  cast = step.span.votes
  versions = List.filled_by(cast.size, first => who_voted(:version(first), cast, voter_names))
  Range {
    offset: step.span.start,
    length: step.span.size(),
    source: if step.ruling is :source(voter) { copy voter_names[voter] } else { none },
    sha256: survey.checksum_of(step).map(digest => codec.hex(digest)),
    unsettled: if step.ruling is :unsettled(doubt) { doubt } else { none },
    versions: versions.filter(names => not names.is_empty()),
    unreadable: who_voted(:absent(:unreadable), cast, voter_names),
    unchecked: who_voted(:absent(:unchecked), cast, voter_names),
  }
}

fn who_voted(wanted: Vote, cast: [Vote], voter_names: [Str]) -> List<Text> {
  var names = List<Text>()
  for voter, vote in cast {
    if vote == wanted { names.push(voter_names[voter]) }
  }

  names
}

// JSON can't hold a name that isn't UTF-8, so such a path is also given as its exact bytes.
fn hex_if_needed(path: Str) -> Text? {
  raw = system.raw_name_bytes(path)
  if raw == path.bytes { none } else { codec.hex(raw) }
}

// Undoes `hex_if_needed`, and spells the path as a listing would.
pub fn exact_path(path: Str, path_hex: Str?) -> Text? {
  hex = path_hex else return system.decode_file_name(path)
  system.decode_file_name(try codec.from_hex(hex))
}

fn encode(line: Line) -> Text { json.encode(line) + "\n" }
