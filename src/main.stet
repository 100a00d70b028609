// three-copies REPLICA REPLICA REPLICA... --recipe FILE
// three-copies rebuild RECIPE FOLDER [--salvage FOLDER2] [--at NAME=PLACE]...
import cli
import io
import system
import ./rebuild_command { run_rebuild }
import ./refusal { Refusal }
import ./survey_command { run_survey }
import ./window { BlockSize }

// Compares the replicas of an archive block by block, and writes a recipe for rebuilding each file.
data Options {
  replicas: List<cli.File>,  // the top folder of each replica
  recipe: cli.File?,         // where a survey writes the recipe, outside the replicas
  block_size: BlockSize?,    // how many bytes each of a survey's votes covers (4096 by default)
  command: Command?,
}

Options is cli.Cli {
  replicas as "REPLICA",
  recipe as "-o --recipe FILE",
  block_size as "--block-size BYTES",
  command as "COMMAND"
}

type Command =
  | rebuild(recipe: cli.File, folder: cli.File, Rescue)  // write the settled files below FOLDER

data Rescue {
  salvage_folder: cli.File?,  // where to write incomplete files, with zeros for what they lack
  at: List<cli.AnyText>,  // read the replica NAME below PLACE, instead of its path in the recipe
}

Rescue is cli.Cli {
  salvage_folder as "--salvage FOLDER2", at as "--at NAME=PLACE"
}

fn run(options: Options) -> u8 {
  claim never uses files except [run_survey, run_rebuild]
  claim if options.command is none { run_rebuild never called }
  claim before run_survey(folders, _, _) { folders.size >= 3 }

  if options.command is some(:rebuild(recipe, folder, rescue)) {
    if options.recipe is not none or options.block_size is not none {
      fail misuse("--recipe and --block-size are only for a survey")
    }

    return run_rebuild(recipe, folder, rescue.salvage_folder, rescue.at.map(move => move.text()))
  }

  recipe = options.recipe else fail misuse("--recipe is needed")
  if options.replicas.size < 3 { fail misuse("REPLICA: has to be three or more folders") }
  run_survey(options.replicas, recipe, options.block_size else 4096).exit_code
}

fn misuse(message: LogLine) -> cli.Error { cli.invalid("three-copies", message) }

pub fn main() -> u8 {
  run(cli.read<Options>("three-copies")) catch e {
    message = match e {
      cli.Error(wrong) => return cli.report(wrong)
      Refusal(refused) => copy refused.message
      io.Error(failure) => failure.unquoted()
    }

    io.report(2, "three-copies: {system.unquoted_line(message)}")
  }
}
