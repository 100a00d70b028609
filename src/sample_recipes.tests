// Writes recipes by hand, for the replicas a, b and c.
import codec
import json
import sha256

pub const header = `{"type":"survey","block_size":4,"replicas":[`
  + `{"name":"a","path":"a"},{"name":"b","path":"b"},{"name":"c","path":"c"}]}`

// `ruling` has the members of a range that follow its length.
pub data Part { length: Int, ruling: Text }

pub fn settled(text: Str, source: Str = "a", versions: Str = `[["a","b","c"]]`) -> Part {
  hex = codec.hex(sha256.sha256(text))
  ruling = "\"source\":\"{source}\",\"sha256\":\"{hex}\",\"versions\":{versions}"
  Part { length: text.size, ruling }
}

pub fn disputed(length: Int) -> Part {
  Part { length, ruling: `"unsettled":"no_majority","versions":[["a"],["b"],["c"]]` }
}

pub fn unchecked(length: Int, replica: Str) -> Part {
  ruling = `"unsettled":"too_few_copies","versions":[],"unchecked":["` + replica + `"]`
  Part { length, ruling }
}

pub fn file(path: Str, parts: [Part]) -> Text {
  var size = 0, ranges = List<Text>()
  for part in parts {
    ranges.push("\{\"offset\":{size},\"length\":{part.length},{part.ruling}}")
    size += part.length
  }

  is_settled = parts.all(part => part.ruling.contains("source"))
  "\{\"type\":\"file\",\"path\":{json.quote(path)},\"size\":{size},\"settled\":{is_settled},"
    + "\"copies\":[],\"ranges\":[{ranges.join(",")}]}"
}

pub fn gap(path: Str, reason: Str) -> Text {
  "\{\"type\":\"gap\",\"path\":{json.quote(path)},\"reason\":\"{reason}\"}"
}

pub fn recipe_of(lines: [Text]) -> Text { header + "\n" + lines.map(line => "{line}\n").join("") }
