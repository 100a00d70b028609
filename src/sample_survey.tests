// Surveys a file f on a test's disk.
import io
import ./compare { Sizes }
import ./replicas { Replica }
import ./stalls { Stalls }
import ./survey { Survey, survey_file }

// Makes any of their folders that are missing.
pub fn replicas_named(names: [Str] = ["a", "b", "c"]) -> List<Replica> {
  names.map(name => {
    io.make_folders("./{name}")
    Replica { ..Replica.at("./{name}"), name }
  })
}

pub fn survey_in(replicas: [Replica], sizes: Sizes = Sizes { block_size: 2 }) -> Survey {
  var stalls = replicas.map(_ => Stalls.new())
  survey_file(replicas, "f", sizes, edit stalls)
}

// The replicas are a, b and c.
pub fn survey_f(block_size: Int = 2) -> Survey { survey_in(replicas_named(), Sizes { block_size }) }
