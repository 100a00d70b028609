// three-copies REPLICA REPLICA REPLICA... --recipe FILE
import cli
import file_details
import io
import system
import unix { Metadata }
import ./compare { Sizes }
import ./reach { Place, find_way_to }
import ./recipe_file
import ./replicas { Replica }
import ./report { Report }
import ./stalls { Stalls }
import ./survey { Survey, survey_file }
import ./tally { Tally, Verdict }
import ./walk { walk }
import ./window { BlockSize }

// Compares the replicas of an archive block by block, and writes a recipe for rebuilding each file.
data Options {
  replicas: Folders,             // the top folder of each replica
  recipe: cli.File,              // where to write the recipe, outside the replicas
  block_size: BlockSize = 4096,  // how many bytes each vote covers
}

type Folders = List<cli.File> where it.size >= 3, "has to be three or more folders"

Options is cli.Cli {
  replicas as "REPLICA", recipe as "-o --recipe FILE", block_size as "--block-size BYTES"
}

type Refusal { message: Text }

fn find_replicas(folders: [cli.File]) -> List<Replica> {
  var replicas = List<Replica>()
  for folder in folders {
    replica = Replica.at(folder.path())
    if replicas.any(other => other.name == replica.name) {
      fail Refusal { message: "{replica.name} is named twice" }
    }

    replicas.push(replica)
  }

  replicas
}

// The folders that a path goes through on the way to its file, from its last .. on.
fn folders_above(file: cli.File) -> List<Path> {
  var folder: system.Setting = if file.text().starts_with("/") { "/" } else { "." }
  var folders: List<Path> = ["{folder}"]
  for name in file.setting().parent_folder().split_settings("/") {
    if name.is_empty() { continue }
    if name == ".." { folders.clear() }
    folder = folder.join_path(name)
    folders.push("{folder}")
  }

  folders
}

fn check_recipe_path(replicas: [Replica], file: cli.File) {
  claim if succeeds {
    every replica in replicas {
      any find_way_to(_, searched) returned way { searched.name == replica.name and way is none }
    }
  }

  recipe = file.path()

  // `is_within` on the path alone would miss a link to a name that doesn't exist yet, and a
  // replica's folder that's a link to another disk.
  places = [file_details.resolve_link(recipe)] + folders_above(file)
  for replica in replicas {
    if places.any(place => io.is_within(place, replica.root)) {
      fail Refusal { message: "the recipe can't be written inside the replica {replica.name}" }
    }
  }

  // A folder that can't be listed may hide a link to any file, so no other kind is safe to replace.
  if io.stat(recipe) is some(stat) and stat.kind is :file and stat.size > 0 {
    start = io.open(recipe).read_exact(0, recipe_file.first_bytes.size)
    if start != recipe_file.first_bytes.bytes {
      fail Refusal { message: "{recipe.display()} isn't a recipe, so it won't be replaced" }
    }
  }

  place = Place.at(recipe)
  for replica in replicas {
    if find_way_to(place, replica) is some(way) { fail leads_to_recipe(way) }
  }
}

// The search for links misses any that it can't list or look up, but the survey may still get to
// one by its name. Failing then abandons the save.
fn check_not_a_copy(replicas: [Replica], survey: Survey, replaced: Metadata) {
  replica = survey.replica_with(replaced) else return
  fail leads_to_recipe(replicas[replica].locate(survey.path).display())
}

fn leads_to_recipe(way: Str) -> Refusal {
  Refusal { message: "the recipe can't be written where {way} leads" }
}

fn run(options: Options) -> Verdict {
  // The recipe is all that a survey writes.
  claim never uses files except [files.read, io.save_with]
  claim io.save_with.calls.size <= 1
  claim before io.save_with(_, _, _) { check_recipe_path returned _ }

  replicas = find_replicas(options.replicas)
  check_recipe_path(replicas, options.recipe)
  replaced = file_details.metadata(options.recipe.path(), follow: true)

  sizes = Sizes { block_size: options.block_size }
  var tally = Tally.new(replicas.size), report = Report.new()
  var stalls = replicas.map(_ => Stalls.new())
  io.save_with(options.recipe.path(), add => {
    add(recipe_file.header_line(replicas, sizes.block_size))
    walk(replicas, (path, found) => match found {
      :file => {
        survey = survey_file(replicas, path, sizes, edit stalls)
        if replaced is some(file) { check_not_a_copy(replicas, survey, file) }
        tally.add_file(survey)
        report.add_file(replicas, survey)
        add(recipe_file.file_line(replicas, survey))
      }
      :gap(gap) => {
        tally.add_gap(gap)
        report.add_gap(replicas, path, gap)
        add(recipe_file.gap_line(replicas, path, gap))
      }
    })

    // Disks that aren't mounted look like this. Failing here abandons the save.
    if tally.file_count() == 0 {
      for gap in report.notices.lines() { io.print_error(gap) }
      fail Refusal { message: "no replica has a file" }
    }
  })

  // Nothing is printed until the recipe is safe, so a closed pipe can't cost hours of reading.
  io.write_stdout(report.text(replicas, tally))
  tally.verdict()
}

fn main() -> u8 {
  options = cli.read<Options>("three-copies") catch e { return cli.report(e) }
  verdict = run(options) catch e {
    message = match e {
      Refusal(refusal) => copy refusal.message
      io.Error(failure) => failure.unquoted()
    }

    return io.report(2, "three-copies: {system.unquoted_line(message)}")
  }

  verdict.exit_code
}
