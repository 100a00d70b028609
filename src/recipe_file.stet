// Formats the recipe file, which has a JSON object on each line. README.md describes them.
import codec
import json { Json }
import system
import ./diagnosis { Sign }
import ./findings { Finding, health_of }
import ./recipe { Doubt, Step }
import ./replicas { Replica }
import ./survey { Survey }
import ./votes { Vote }
import ./walk { Gap }

pub const first_bytes = `{"type":"survey",`

type Line = survey(Header) | file(File) | gap(GapEntry)
Line is Json { tag = :member("type") }

data Header { block_size: Int, replicas: List<Place> }
data Place { name: Text, path: Text, path_hex: Text? }

data File {
  path: Text,
  path_hex: Text?,
  size: Int,
  settled: Bool,
  copies: List<CopyEntry>,
  ranges: List<Range>,
}

data CopyEntry { replica: Text, findings: List<Finding>, sign: Sign?, link_to: Text?, error: Text? }

// `versions` groups the replicas that hold the same bytes.
data Range {
  offset: Int,
  length: Int,
  source: Text?,
  sha256: Text?,
  unsettled: Doubt?,
  versions: List<List<Text>>,
  unreadable: List<Text> = [],
  unchecked: List<Text> = [],
}

Range is Json { omits_defaults = true }

data GapEntry {
  path: Text,
  path_hex: Text?,
  reason: Text,
  replica: Text? = none,
  error: Text? = none,
}

pub fn header_line(replicas: [Replica], block_size: Int) -> Text {
  places = replicas.map(replica => Place {
    name: replica.name,
    path: replica.real_path,
    path_hex: hex_if_needed(replica.real_path),
  })

  encode(:survey(Header { block_size, replicas: places }))
}

pub fn file_line(replicas: [Replica], survey: Survey) -> Text {
  voter_names = survey.voters.map(replica => copy replicas[replica].name)
  encode(:file(File {
    path: survey.path,
    path_hex: hex_if_needed(survey.path),
    size: survey.recipe.size,
    settled: survey.is_settled(),
    copies: List.filled_by(replicas.size, replica => copy_entry(replicas, survey, replica)),
    ranges: survey.recipe.steps.map(step => range_of(step, survey.checksum_of(step), voter_names)),
  }))
}

pub fn gap_line(replicas: [Replica], path: Str, gap: Gap) -> Text {
  reason = match gap {
    :unlisted(_, _) => "unlisted"
    :folder_link => "folder_link"
    :special_file => "special_file"
  }

  var entry = GapEntry { path, path_hex: hex_if_needed(path), reason }
  if gap is :unlisted(replica, error) {
    entry.replica = replicas[replica].name
    entry.error = error.name
  }

  encode(:gap(entry))
}

fn copy_entry(replicas: [Replica], survey: Survey, replica: Size) -> CopyEntry {
  holding = survey.holdings[replica]
  CopyEntry {
    replica: replicas[replica].name,
    findings: health_of(survey, replica).findings,
    sign: survey.sign_of(replica),
    link_to: if holding is :link(to) { copy replicas[to].name } else { none },
    error: if holding is :unusable(reason) { copy reason.name } else { none },
  }
}

fn range_of(step: Step, checksum: [u8; 32]?, voter_names: [Text]) -> Range {
  claim result.offset == step.span.start and result.offset + result.length == step.span.end
  claim match step.ruling {
    :source(voter) => result.source == voter_names[voter] and result.unsettled is none
    :unsettled(doubt) => result.source is none and result.unsettled == doubt
  }

  cast = step.span.votes
  versions = List.filled_by(cast.size, first => who_voted(:version(first), cast, voter_names))
  Range {
    offset: step.span.start,
    length: step.span.size(),
    source: if step.ruling is :source(voter) { copy voter_names[voter] } else { none },
    sha256: checksum.map(digest => codec.hex(digest)),
    unsettled: if step.ruling is :unsettled(doubt) { doubt } else { none },
    versions: versions.filter(names => not names.is_empty()),
    unreadable: who_voted(:absent(:unreadable), cast, voter_names),
    unchecked: who_voted(:absent(:unchecked), cast, voter_names),
  }
}

fn who_voted(wanted: Vote, cast: [Vote], voter_names: [Text]) -> List<Text> {
  var names = List<Text>()
  for voter, vote in cast {
    if vote == wanted { names.push(voter_names[voter]) }
  }

  names
}

// JSON can't hold a name that isn't UTF-8, so such a path is also given as its exact bytes.
fn hex_if_needed(path: Str) -> Text? {
  raw = system.raw_name_bytes(path)
  if raw == path.bytes { none } else { codec.hex(raw) }
}

fn encode(line: Line) -> Text { json.encode(line) + "\n" }
