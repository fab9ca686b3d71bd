// These tests run the real main on a simulated machine.
import server/scenarios { CommandResult, run_command, start_command }

const usual = "-u 0.03 --min-pitch 1.2 --max-pitch 2.2"
const edge = "10 11.63 14.78 16.42\n"

fn with_tool(scene: fn()) {
  scenarios.run(main, autostart: false, files: [("edge", edge)], scene)
}

fn refusal(message: Str) -> CommandResult {
  CommandResult { exit_code: 2, stderr: "perfgauge: {message}\n" }
}

test "positions come from a file or from standard input" with scenarios {
  with_tool(() => {
    result = run_command("edge {usual}")
    expect result.exit_code == 0 and result.stderr == ""
    expect result.stdout.starts_with("Pitch         1.5990 ± 0.0095 mm\nGauge         12.508 ±")
    expect run_command(usual, input: edge) == result
    expect run_command("- {usual}", input: edge) == result
  })
}

test "a file may have comments, blank lines, tabs, signs and CR LF" with scenarios {
  text = "# top edge, from the middle\r\n1.43\t-2.87\r\n\r\n"
    + "-.02 +4.27 # 5.1 is a nick\r\n-1.41\r\n7.16"
  stdout = """
    Pitch         1.4303 ± 0.0052 mm
    Gauge         13.983 ± 0.051 holes in 2 cm
    Holes         6 measured, 2 missing
    RMS residual  0.0149 mm
    Chi-square    1.5

    Position  Hole  Residual
     -2.8700     1   -0.0058
     -1.4100     2   +0.0239
     -0.0200     3   -0.0164
      1.4300     4   +0.0033
      4.2700     6   -0.0173
      7.1600     8   +0.0122

    """

  scenarios.run(main, autostart: false, files: [("top.txt", text)], () => {
    expect run_command("top.txt {usual}") == CommandResult { exit_code: 0, stdout }
  })
}

test "a tie exits with 1, and shows both pitches" with scenarios {
  with_tool(() => {
    result = run_command("edge -u 0.03 --min-pitch 0.7 --max-pitch 2.2")
    expect result.exit_code == 1 and result.stdout.starts_with("No pitch chosen: 2 pitches")
    expect result.stdout.contains("1.5990  12.508") and result.stdout.contains("0.7995  25.016")
  })
}

test "a poor fit is reported, but exits with 4" with scenarios {
  with_tool(() => {
    result = run_command("edge -u 0.003 --min-pitch 1.2 --max-pitch 2.2")
    expect result.exit_code == 4 and result.stdout.starts_with("Pitch         1.59900")
  })
}

test "a lone hole gets a warning, and leaves the exit code as it was" with scenarios {
  (options, input, exit_code) = each(
    (usual, "0 1.6 3.2 4.8 22.9", 0),
    ("-u 0.03 --min-pitch 1.5 --max-pitch 1.57", "0 1.6 3.2 4.8 11.2", 4),
  )
  with_tool(() => {
    result = run_command(options, input: input)
    expect result.exit_code == exit_code and result.stderr == ""
    expect result.stdout.contains("Warning: this pitch rests on hole")
  })
}

test "with strays, the exit code is the best reading's, or as without them if none is sound"
    with scenarios {
  (input, exit_code) = each(
    ("10.02 11.58 13.21 16.43 17.98 20.31 22.81 24.38 26.01", 0),
    ("0.97 2.62 7.37 12.19 15.81 17.02", 1),
    ("0.02 1.58 2.13 3.21 4.79 6.41 7.02 8.02 9.59", 4),
  )
  with_tool(() => {
    result = run_command("{usual} --strays 1", input: input)
    expect result.exit_code == exit_code and result.stderr == ""
    expect run_command("{usual} --strays 0", input: input) == run_command(usual, input: input)
  })
}

test "too few positions for the strays exit with 2, but none are needed for 0" with scenarios {
  with_tool(() => {
    expect run_command("{usual} --strays 2", input: each("", "0 1.6 3.2 4.8 6.4"))
      == refusal("--strays N takes at least N + 4 positions")
    expect run_command("{usual} --strays 0", input: "0 1.6").exit_code == 0
  })
}

test "--catalog prints just one line for a chosen pitch" with scenarios {
  (strays, input, line) = each(
    ("", "10.02 11.58 13.21 16.43 17.98 22.81 24.38 26.01", "perf 12½"),
    ("--strays 2", "5.01 6.42 7.88 9.27 10.73 13.59 14.98 16.44 17.87 19.27 22.16", "perf 14"),
    ("", "2.01 3.69 5.42 7.1 10.52 12.2 13.93 17.31 19.03 20.72", "perf 11¾"),
    ("", "0.02 1.58 3.23 6.39", "perf 12¼ to 12¾"),
    ("", "0.01 1.51 3.06 4.56 7.63 9.13 10.68 13.71 15.25 16.76", "perf 13 to 13¼"),
    (
      "--strays 1",
      "10.02 11.58 13.21 16.43 17.98 20.31 22.81 24.38 26.01",
      "perf 12½, 1 set aside",
    ),
  )
  with_tool(() => {
    expect run_command("{usual} --catalog {strays}", input: input)
      == CommandResult { exit_code: 0, stdout: "{line}\n" }
  })
}

test "--catalog changes nothing for a tie, a poor fit or bad input" with scenarios {
  (options, input, exit_code) = each(
    (
      "-u 0.03 --min-pitch 0.7 --max-pitch 2.2",
      "10.02 11.58 13.21 16.43 17.98 22.81 24.38 26.01",
      1,
    ),
    ("{usual} --strays 1", "0.97 2.62 7.37 12.19 15.81 17.02", 1),
    (usual, "0.02 1.58 2.13 3.21 4.79 6.41 8.02 9.59", 4),
    ("{usual} --strays 1", "0.02 1.58 2.13 3.21 4.79 6.41 7.02 8.02 9.59", 4),
    ("-u 0.03 --min-pitch 1.5 --max-pitch 1.57", "0 1.6 3.2 4.8 11.2", 4),
    (usual, "0", 2),
    (usual, "0 1,6", 2),
    ("-u 0.03 --min-pitch 2 --max-pitch 1", edge, 2),
  )
  with_tool(() => {
    result = run_command("{options} --catalog", input: input)
    expect result.exit_code == exit_code and result == run_command(options, input: input)
  })
}

test "with --catalog, a chosen pitch's warnings go to standard error" with scenarios {
  range_end = "Warning: this pitch is at an end of the range. A better one may lie outside.\n"
  lone_hole = "Warning: this pitch rests on hole 8, which stands alone beyond a long gap.\n"
    + "If it isn't a true hole, the pitch may be wrong.\n"
  (max_pitch, input, stderr) = each(
    ("2.2", "0 1.6 3.2 4.8 11.2", lone_hole),
    ("1.599", "0 1.6 3.2 4.8 9.6 11.2", range_end),
    ("1.599", "0 1.6 3.2 4.8 11.2", "{range_end}\n{lone_hole}"),
  )
  with_tool(() => {
    expect run_command("-u 0.03 --min-pitch 1.2 --max-pitch {max_pitch} --catalog", input: input)
      == CommandResult { exit_code: 0, stdout: "perf 12½\n", stderr }
  })
}

test "with --catalog, a quarter that rests on a lone hole is still given" with scenarios {
  with_tool(() => {
    result = run_command("{usual} --catalog", input: "0 1.6 3.2 4.8 22.9\n")
    expect result.exit_code == 0 and result.stdout == "perf 12¼\n"
    expect result.stderr.contains("hole 15, which stands alone")
  })
}

test "with --catalog, a doubled gauge is warned of on standard error, whatever is set aside"
    with scenarios {
  stderr = "Warning: the measured holes are all a multiple of 2 holes apart.\n"
    + "A pitch of 2.8571 mm, which is outside the range, fits as well.\n"
  with_tool(() => {
    input = "0 2.86 5.71 8.57 9.3 11.43 14.29 17.14 20"
    expect run_command("{usual} --strays 1 --catalog", input: input)
      == CommandResult { exit_code: 0, stdout: "perf 14, 1 set aside\n", stderr }
  })
}

test "moving the ruler's zero changes only the positions that are shown" with scenarios {
  with_tool(() => {
    before = run_command(usual, input: edge).stdout
    after = run_command(usual, input: "-987654.4 -987652.77 -987649.62 -987647.98").stdout
    expect after.cut_text("\n\n").0 == before.cut_text("\n\n").0
    expect after.contains("-987652.7700     2   +0.0215")
  })
}

test "positions that can't be used exit with 2" with scenarios {
  with_tool(() => {
    expect run_command("lost {usual}") == refusal(`"lost": no such file or folder`)
    expect run_command(usual, input: "")
      == refusal("it takes at least two positions to show a spacing")
    expect run_command(usual, input: "0\n1,6\n") == refusal(
      `line 2: "1,6" isn't a position, which is a plain decimal such as 12.35, up to 10^12 and `
        + "with at most 20 places"
    )
  })
}

test "a decimal comma, a single hole and too long an edge each exit with 2" with scenarios {
  (uncertainty, input, reason) = each(
    (0.03, "0 1.6\n3,2 4.8\n", "3,2"),
    (0.02, "4 4.01 4.3\n", "too close together"),
    (0.03, "0 1.6 120001\n", "too much to search"),
  )
  with_tool(() => {
    result = run_command("-u {uncertainty} --min-pitch 1.2 --max-pitch 2.2", input: input)
    expect result.exit_code == 2 and result.stdout == "" and result.stderr.contains(reason)
  })
}

test "bad options exit with 2, and the message names the option" with scenarios {
  (options, culprit) = each(
    ("--min-pitch 1 --max-pitch 2", "--uncertainty"),
    ("-u 0 --min-pitch 1 --max-pitch 2", "--uncertainty"),
    ("-u nan --min-pitch 1 --max-pitch 2", "--uncertainty"),
    ("-u 0.03 --min-pitch -1 --max-pitch 2", "--min-pitch"),
    ("-u 0.03 --min-pitch 1 --max-pitch inf", "--max-pitch"),
    ("-u 0.03 --min-pitch 2 --max-pitch 1", "--min-pitch is above --max-pitch"),
    ("{usual} --strays 4", "--strays"),
    ("{usual} --strays -1", "--strays"),
    ("{usual} --strays 1.5", "--strays"),
    ("{usual} --strays one", "--strays"),
    ("{usual} --strays", "--strays"),
    ("{usual} --catalog=yes", "--catalog"),
  )
  with_tool(() => {
    result = run_command("edge {options}")
    expect result.exit_code == 2 and result.stdout == "" and result.stderr.contains(culprit)
  })
}

test "a reader that goes away ends the tool with 141" with scenarios {
  with_tool(() => {
    process = start_command("edge {usual}")
    process.close_output()
    expect process.wait_for_exit(1m) == 141
  })
}
