// Runs a survey of every file, saves the recipe and prints the report.
import cli
import file_details
import io
import ./compare { Sizes }
import ./recipe_file
import ./refusal { Refusal }
import ./replicas { Replica }
import ./report { Report }
import ./safety { check_not_a_copy, check_recipe_path }
import ./stalls { Stalls }
import ./survey { survey_file }
import ./tally { Tally, Verdict }
import ./walk { walk }
import ./window { BlockSize }

pub fn run_survey(folders: [cli.File], recipe: cli.File, block_size: BlockSize) -> Verdict {
  // The recipe is all that a survey writes.
  claim never uses files except [files.read, io.save_with]
  claim io.save_with.calls.size <= 1
  claim before io.save_with(_, _, _) { check_recipe_path returned _ }
  claim before io.save_with(path, _, _) { identical(path, recipe.path()) }

  replicas = find_replicas(folders)
  check_recipe_path(replicas, recipe)
  replaced = file_details.metadata(recipe.path(), follow: true)

  sizes = Sizes { block_size }
  var tally = Tally.new(replicas.size), report = Report.new()
  var stalls = replicas.map(_ => Stalls.new())
  io.save_with(recipe.path(), add => {
    add(recipe_file.header_line(replicas, sizes.block_size))
    walk(replicas, (path, found) => match found {
      :file => {
        survey = survey_file(replicas, path, sizes, edit stalls)
        if replaced is some(file) { check_not_a_copy(replicas, survey, file) }
        tally.add_file(survey)
        report.add_file(replicas, survey)
        add(recipe_file.file_line(replicas, survey))
      }
      :gap(gap) => {
        tally.add_gap(gap)
        report.add_gap(replicas, path, gap)
        add(recipe_file.gap_line(replicas, path, gap))
      }
    })

    // Disks that aren't mounted look like this. Failing here abandons the save.
    if tally.file_count() == 0 {
      for gap in report.notices.lines() { io.print_error(gap) }
      fail Refusal { message: "no replica has a file" }
    }
  })

  // Nothing is printed until the recipe is safe, so a closed pipe can't cost hours of reading.
  io.write_stdout(report.text(replicas, tally))
  tally.verdict()
}

fn find_replicas(folders: [cli.File]) -> List<Replica> {
  var replicas = List<Replica>()
  for folder in folders {
    replica = Replica.at(folder.path())
    if replicas.any(other => other.name == replica.name) {
      fail Refusal { message: "{replica.name} is named twice" }
    }

    replicas.push(replica)
  }

  replicas
}
