// Where a survey refuses to write its recipe. These tests run the real main on a simulated machine.
import server/scenarios { read_file, run_command, write_file }
import ./machine {
  expect_refusal, make_link, old_recipe, refused, run_with_failing_call, set_mode, survey_all,
  with_copies,
}

test "the recipe can't overwrite a copy" with scenarios {
  with_copies("x", "x", "x", () => {
    path = each("a/../b/f", "a/../b/recipe.jsonl")
    expect_refusal("a b c -o {path}", "the recipe can't be written inside the replica b")
    expect read_file("b/f") == "x"
  })
}

test "the recipe doesn't replace a file of another kind" with scenarios {
  with_copies("x", "x", "x", () => {
    write_file("notes.txt", "My observing notes\n")
    expect_refusal("a b c --recipe notes.txt", "notes.txt isn't a recipe, so it won't be replaced")
  })
}

test "the recipe's folder has to exist" with scenarios {
  with_copies("x", "x", "x", () => {
    expect_refusal("a b c -o gone/out", "gone/: no such file or folder")
    make_link("link", "gone/")
    expect_refusal("a b c -o link", "/here/gone/: no such file or folder")
  })
}

test "the recipe can't be written where a replica's link leads" with scenarios {
  before: Str? = each(none, "", old_recipe)
  target = each("../other/out", "../other")
  replica = each("a", "c")
  with_copies("x", "x", "x", () => {
    write_file("other/f", "x")
    if before is some(text) { write_file("other/out", text) }
    make_link("{replica}/link", target)
    expect run_command("a b c -o other/out")
      == refused("the recipe can't be written where {replica}/link leads")
    expect read_file("other/out") == before
    expect run_command("a b c -o out").stderr == "" and read_file("out") is not none
  })
}

test "the recipe doesn't replace a copy whose link is in a folder that can't be listed"
    with scenarios {
  with_copies("x", "x", "x", () => {
    for path in ["out", "a/night/other", "b/night/done", "c/night/done"] { write_file(path, "") }
    make_link("a/night/done", "../../out")
    set_mode("a/night", 0o100)
    result = run_command(survey_all)
    expect read_file("out") == ""
    expect result == refused("the recipe can't be written where a/night/done leads")
  })
}

test "whichever call fails, the recipe doesn't replace a copy that's behind a link" with scenarios {
  (link, target) = each(("b/night/done", "../../moved/done"), ("b/night", "../moved"))
  with_copies("x", "x", "x", () => {
    for path in ["a/night/done", "moved/done"] { write_file(path, "") }
    if link != "b/night" { write_file("b/night/other", "") }
    make_link(link, target)
    exit_code = run_with_failing_call("a b c -o moved/done", 120).exit_code
    expect exit_code == 2 and read_file("moved/done") == ""
  })
}
