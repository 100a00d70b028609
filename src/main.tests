// These tests run the real main on a simulated machine.
import server/scenarios { read_file, run_command }
import ./machine { expect_refusal, refused, with_copies, with_files }

test "a wrong command line is refused, and nothing is written" with scenarios {
  with_copies("x", "x", "x", () => {
    expect run_command("a b x -o out") == refused("x: no such file or folder")
    expect run_command("a b c/f -o out") == refused("c/f: it isn't a folder")
    expect run_command("a b a -o out") == refused("a is named twice")
    expect run_command("a b -o out").exit_code == 2
    expect run_command("a b c -o out --block-size 0").exit_code == 2
    expect read_file("out") is none
  })
}

test "a survey doesn't take --at" with scenarios {
  with_copies("x", "x", "x", () => {
    expect_refusal("a b c --recipe out --at a=clone", "unknown option --at (see --help)")
  })
}

test "a replica may be named rebuild" with scenarios {
  with_files([("rebuild/f", "x"), ("b/f", "x"), ("help/f", "x")], () => {
    expect run_command("{each("./rebuild b help", "help rebuild b")} -o out").exit_code == 0
    expect run_command("rebuild b help -o out").exit_code == 2
  })
}
