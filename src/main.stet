// three-copies REPLICA REPLICA REPLICA... --recipe FILE
// three-copies rebuild RECIPE FOLDER [--salvage FOLDER2] [--at NAME=PLACE]...
import cli
import file_details
import io
import system
import unix { Metadata }
import ./compare { Sizes }
import ./location { Location, locate }
import ./moves { read_moves }
import ./plan { Plan }
import ./rebuild { rebuild_all }
import ./recipe_file
import ./refusal { Refusal }
import ./replicas { Replica, root_from, stop_unless_disk_fault }
import ./report { Report }
import ./safety {
  check_apart, check_folder, check_not_a_copy, check_recipe_path, is_protected, was_checked,
}
import ./stalls { Stalls }
import ./survey { Survey, survey_file }
import ./tally { Tally, Verdict }
import ./walk { walk }
import ./window { BlockSize }

// Compares the replicas of an archive block by block, and writes a recipe for rebuilding each file.
data Options {
  replicas: List<cli.File>,  // the top folder of each replica
  recipe: cli.File?,         // where a survey writes the recipe, outside the replicas
  block_size: BlockSize?,    // how many bytes each of a survey's votes covers (4096 by default)
  command: Command?,
}

Options is cli.Cli {
  replicas as "REPLICA",
  recipe as "-o --recipe FILE",
  block_size as "--block-size BYTES",
  command as "COMMAND"
}

type Command =
  | rebuild(recipe: cli.File, folder: cli.File, Rescue)  // write the settled files below FOLDER

data Rescue {
  salvage: cli.File?,     // where to write incomplete files, with zeros for what they lack
  at: List<cli.AnyText>,  // read the replica NAME below PLACE, instead of its path in the recipe
}

Rescue is cli.Cli { salvage as "--salvage FOLDER2", at as "--at NAME=PLACE" }

fn find_replicas(folders: [cli.File]) -> List<Replica> {
  var replicas = List<Replica>()
  for folder in folders {
    replica = Replica.at(folder.path())
    if replicas.any(other => other.name == replica.name) {
      fail Refusal { message: "{replica.name} is named twice" }
    }

    replicas.push(replica)
  }

  replicas
}

fn run_survey(folders: [cli.File], recipe: cli.File, block_size: BlockSize) -> Verdict {
  // The recipe is all that a survey writes.
  claim never uses files except [files.read, io.save_with]
  claim io.save_with.calls.size <= 1
  claim before io.save_with(_, _, _) { check_recipe_path returned _ }
  claim before io.save_with(path, _, _) { identical(path, recipe.path()) }

  replicas = find_replicas(folders)
  check_recipe_path(replicas, recipe)
  replaced = file_details.metadata(recipe.path(), follow: true)

  sizes = Sizes { block_size }
  var tally = Tally.new(replicas.size), report = Report.new()
  var stalls = replicas.map(_ => Stalls.new())
  io.save_with(recipe.path(), add => {
    add(recipe_file.header_line(replicas, sizes.block_size))
    walk(replicas, (path, found) => match found {
      :file => {
        survey = survey_file(replicas, path, sizes, edit stalls)
        if replaced is some(file) { check_not_a_copy(replicas, survey, file) }
        tally.add_file(survey)
        report.add_file(replicas, survey)
        add(recipe_file.file_line(replicas, survey))
      }
      :gap(gap) => {
        tally.add_gap(gap)
        report.add_gap(replicas, path, gap)
        add(recipe_file.gap_line(replicas, path, gap))
      }
    })

    // Disks that aren't mounted look like this. Failing here abandons the save.
    if tally.file_count() == 0 {
      for gap in report.notices.lines() { io.print_error(gap) }
      fail Refusal { message: "no replica has a file" }
    }
  })

  // Nothing is printed until the recipe is safe, so a closed pipe can't cost hours of reading.
  io.write_stdout(report.text(replicas, tally))
  tally.verdict()
}

fn read_plan(recipe: Path) -> Plan {
  text = io.read(recipe)
  found = Plan.read(text) catch bad {
    fail Refusal { message: "{recipe.display()}: line {bad.number}: {bad.flaw.message}" }
  }

  found else fail Refusal { message: "{recipe.display()} has no file" }
}

// Returns the folder that `--at` gives for each replica, if any, named as it was typed.
fn find_places(moves: [Text], recorded: [Replica]) -> List<Replica?> {
  paths = read_moves(moves, recorded.map(replica => copy replica.name)) catch bad {
    fail Refusal { message: "--at {bad.option}: {bad.mistake.message}" }
  }

  paths.map(path => if path is some(typed) { find_place(typed) } else { none })
}

fn find_place(path: Str) -> Replica {
  root = root_from(path)
  is_folder = (io.stat(root)?.kind == :folder) catch e {
    stop_unless_disk_fault(e)

    // That opens it, but a folder on a failing disk may still be known to its parent.
    if not locate(root, :roughly).is_folder() {
      fail Refusal { message: "{path} isn't a folder ({e.unquoted()})" }
    }

    true
  }

  if not is_folder { fail Refusal { message: "{path} isn't a folder" } }
  Replica.recorded(path, path)
}

fn run_rebuild(recipe: cli.File, folder: cli.File, salvage: cli.File?, moves: [Text]) -> u8 {
  // A refusal comes before any write.
  claim never uses files except [files.read, rebuild_all]
  claim before rebuild_all(_, _, first, second) {
    was_checked(first) and if second is some(path) { was_checked(path) }
  }

  // The checks cover wherever a replica is read, and wherever the recipe says that it was.
  claim before rebuild_all(followed, sources, first, second) {
    (every source in sources { is_protected(source.root, first, second) })
      and every replica in followed.replicas {
        is_protected(root_from(replica.path), first, second)
      }
  }

  plan = read_plan(recipe.path())
  recorded = plan.replicas.map(replica => Replica.recorded(replica.name, replica.path))
  places = find_places(moves, recorded)

  // A disk that's been cloned is still a replica, though its copies aren't read.
  protected = recorded + places.filter_map(place => place)
  check_folder(protected, folder)
  if salvage is some(second) {
    check_apart(protected, folder, second)
    check_folder(protected, second)
  }

  replicas = List.filled_by(recorded.size, index => {
    Replica { ..(places[index] else recorded[index]), name: recorded[index].name }
  })

  prove every index, replica in plan.replicas {
    identical(protected[index].root, root_from(replica.path))
  }

  report = rebuild_all(plan, replicas, folder.path(), salvage?.path())
  io.write_stdout(report.text(replicas))
  report.exit_code()
}

fn run(options: Options) -> u8 {
  claim never uses files except [run_survey, run_rebuild]
  claim if options.command is none { run_rebuild never called }
  claim before run_survey(folders, _, _) { folders.size >= 3 }

  if options.command is some(:rebuild(recipe, folder, rescue)) {
    if options.recipe is not none or options.block_size is not none {
      fail misuse("--recipe and --block-size are only for a survey")
    }

    return run_rebuild(recipe, folder, rescue.salvage, rescue.at.map(move => move.text()))
  }

  recipe = options.recipe else fail misuse("--recipe is needed")
  if options.replicas.size < 3 { fail misuse("REPLICA: has to be three or more folders") }
  run_survey(options.replicas, recipe, options.block_size else 4096).exit_code
}

fn misuse(message: LogLine) -> cli.Error { cli.invalid("three-copies", message) }

pub fn main() -> u8 {
  run(cli.read<Options>("three-copies")) catch e {
    message = match e {
      cli.Error(wrong) => return cli.report(wrong)
      Refusal(refused) => copy refused.message
      io.Error(failure) => failure.unquoted()
    }

    io.report(2, "three-copies: {system.unquoted_line(message)}")
  }
}
