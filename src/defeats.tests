// These tests run the real main on a simulated machine.
import server/scenarios { CommandResult, run_command }
import ./expected_report { in_full }
import ./machine { expect_report, with_files, write_copies }

const survey_five = "a b c d e --recipe out --block-size 4"

test "copies that lost the header together don't add their extension to it" with scenarios {
  report = """
    unsettled    m31.fits: 4 of 24 bytes (the majority may be reprocessed)

                       a  b  c  d  e
    damaged files      0  0  0  1  1
    short files        1  1  1  0  0
    unconfirmed files  0  0  0  1  1
    outvoted bytes     0  0  0  4  4

    1 file: 0 settled, 1 unsettled
    """
  (original, edited) = ("HDR1M31 in Andromeda", "EDITM31 in Andromeda+ext")
  with_files([], () => {
    write_copies("m31.fits", [original, original, original, edited, edited])
    expect run_command(survey_five) == CommandResult { exit_code: 3, stdout: in_full(report) }
    expect run_command("rebuild out new") == CommandResult {
      exit_code: 3,
      stdout: "incomplete   m31.fits: lacks bytes 20-23\n"
        + "1 file: 0 rebuilt, 0 kept, 0 salvaged, 1 incomplete, 0 blocked\n",
    }
  })
}

test "copies that lost the header, each in its own way, don't outvote the last whole original"
    with scenarios {
  report = """
    unsettled    m31.fits: 8 of 20 bytes (the majority may be reprocessed)

                       a  b  c  d  e
    damaged files      0  0  0  1  1
    disputed files     1  0  0  1  1
    short files        0  1  1  0  0
    outvoted bytes     0  0  0  4  4
    disputed bytes     8  0  0  8  8

    1 file: 0 settled, 1 unsettled
    """
  copies: List<Str> = [
    "HDR1M31 in Andromeda",
    "HDR1M31 ",
    "HDR1M31 ",
    "EDITM31 in ANDROMEDA",
    "EDIXM31 in ANDROMEDA",
  ]
  expect_report(copies, "--block-size 4", 3, report)
}

test "outvoted copies settle a tail if they lost apart, or another copy joins them" with scenarios {
  report = """
                       a  b  c  d  e
    intact files       0  0  1  0  0
    damaged files      0  0  0  2  2
    short files        2  2  1  0  0
    outvoted bytes     0  0  0  8  8

    2 files: 2 settled, 0 unsettled
    """
  (short, edited) = ("HDR1M31 in A", "EDITM31 in Andromeda")
  with_files([], () => {
    write_copies("apart.fits", [
      short,
      short,
      short,
      "HDRXM31 in Andromeda",
      "HDR1M3X in Andromeda",
    ])
    write_copies("seconded.fits", [short, short, "HDR1M31 in Andromeda", edited, edited])
    expect run_command(survey_five) == CommandResult { exit_code: 1, stdout: in_full(report) }
  })
}
