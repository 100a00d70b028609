// These tests run the real main on a simulated machine.
import server/scenarios { CommandResult, read_file, run_command }
import ./expected_report { in_full }
import ./machine { expect_report, survey_all, with_files, write_copies }

test "zeros outvote the only good copy, and the report says so" with scenarios {
  report = """
    blank        m31.fits: the majority is blank where a has data

                       a  b  c
    intact files       0  1  1
    damaged files      1  0  0
    outvoted bytes     4  0  0

    1 file: 1 settled, 0 unsettled
    """
  zeroed = "M31 \0\0\0\0ndromeda"
  with_files([], () => {
    write_copies("m31.fits", ["M31 in Andromeda", zeroed, zeroed])
    expect run_command(survey_all) == CommandResult { exit_code: 1, stdout: in_full(report) }
    expect run_command("rebuild out new") == CommandResult {
      stdout: "1 file: 1 rebuilt, 0 kept, 0 salvaged, 0 incomplete, 0 blocked\n",
    }

    expect read_file("new/m31.fits") == zeroed
  })
}

test "each copy that blanks outvote has one line, before the unsettled line" with scenarios {
  report = """
    blank        m31.fits: the majority is blank where a has data
    blank        m31.fits: the majority is blank where b has data
    unsettled    m31.fits: 1 of 17 bytes (too few copies)

                       a  b  c  d  e
    damaged files      1  1  0  0  0
    short files        0  1  1  1  1
    unconfirmed files  1  0  0  0  0
    outvoted bytes     8  8  0  0  0

    1 file: 0 settled, 1 unsettled
    """
  zeroed = "M31 in\0\0ndro\0\0\0\0"
  copies: List<Str> = ["M31 in Andromeda!", "M31 in Andromeda", zeroed, zeroed, zeroed]
  expect_report(copies, "--block-size 4", 3, report)
}

test "a speck, a blank minority and a reprocessed copy get no blank line" with scenarios {
  report = """
    reprocessed  redone.fits: the copy in c has other contents throughout

                       a  b   c
    intact files       2  2   2
    damaged files      1  1   0
    reprocessed files  0  0   1
    outvoted bytes     4  4  16

    3 files: 3 settled, 0 unsettled
    """
  (blank, whole, padded) = ("M31 \0\0\0\0", "M31 in Andromeda", "HDR1M31 in A\0\0\0\0")
  with_files([], () => {
    write_copies("bit.fits", ["M31 \0\0X\0", blank, blank])
    write_copies("lost.fits", [whole, "M31 \0\0\0\0ndromeda", whole])
    write_copies("redone.fits", [padded, padded, "editm42_IN_aDATA"])
    expect run_command(survey_all) == CommandResult { exit_code: 1, stdout: in_full(report) }
  })
}
