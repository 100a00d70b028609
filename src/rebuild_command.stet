// Checks all that a rebuild is given, and then runs it and prints the report.
import cli
import io
import ./moves { find_places }
import ./plan { Plan }
import ./rebuild { rebuild_all }
import ./refusal { Refusal }
import ./replicas { Replica, root_from }
import ./safety { check_apart, check_folder, is_protected, was_checked }

pub fn run_rebuild(
  recipe: cli.File,
  folder: cli.File,
  salvage_folder: cli.File?,
  moves: [Text],
) -> u8 {
  // A refusal comes before any write.
  claim never uses files except [files.read, rebuild_all]
  claim before rebuild_all(_, _, folder_path, salvage_path) {
    was_checked(folder_path) and if salvage_path is some(path) { was_checked(path) }
  }

  // The checks cover wherever a replica is read, and wherever the recipe says that it was.
  claim before rebuild_all(followed, sources, folder_path, salvage_path) {
    (every source in sources { is_protected(source.root, folder_path, salvage_path) })
      and every replica in followed.replicas {
        is_protected(root_from(replica.path), folder_path, salvage_path)
      }
  }

  plan = read_plan(recipe.path())
  recorded = plan.replicas.map(replica => Replica.recorded(replica.name, replica.path))
  places = find_places(moves, recorded)

  // A disk that's been cloned is still a replica, though its copies aren't read.
  protected = recorded + places.filter_map(place => place)
  check_folder(protected, folder)
  if salvage_folder is some(given) {
    check_apart(protected, folder, given)
    check_folder(protected, given)
  }

  replicas = List.filled_by(recorded.size, index => {
    Replica { ..(places[index] else recorded[index]), name: recorded[index].name }
  })

  prove every index, replica in plan.replicas {
    identical(protected[index].root, root_from(replica.path))
  }

  report = rebuild_all(plan, replicas, folder.path(), salvage_folder?.path())
  io.write_stdout(report.text(replicas))
  report.exit_code()
}

fn read_plan(recipe: Path) -> Plan {
  text = io.read(recipe)
  found = Plan.read(text) catch bad {
    fail Refusal { message: "{recipe.display()}: line {bad.number}: {bad.flaw.message}" }
  }

  found else fail Refusal { message: "{recipe.display()} has no file" }
}
