import server/scenarios { CommandResult, check_all_or_nothing, read_file_bytes, run_command }
import ../main { build_file, failed, national, with_tool }

const survey: [u8] = embed "../../examples/survey.txt"

test "blend mends every jump, and a second blend changes nothing" with scenarios {
  with_tool(() => {
    build_file("survey", survey, order: "big")
    expect run_command("blend survey.grid -o smooth.grid --width 200 --limit 0.08")
      == CommandResult {
        stdout: """
          dock: 9 nodes changed, most at 900 0 (east -0.03, north 0)
          town: 18 nodes changed, most at 400 300 (east -0.08, north 0.02)
          6 seams checked, 0 with a jump over 0.001 m

          """,
      }

    smooth = CommandResult {
      stdout: """
        grid national origin 0 0 spacing 400 400 nodes 4 3
        1,-2 1.4,-2 1.8,-2 2.2,-2
        1,-2.4 1.4,-2.4 1.8,-2.4 2.2,-2.4
        1,-2.8 1.4,-2.8 1.8,-2.8 2.2,-2.8
        grid dock origin 800 0 spacing 50 100 nodes 3 3
        1.84,-2 1.8725,-2 1.9,-2
        1.82,-2.1 1.865,-2.1 1.9,-2.1
        1.8,-2.2 1.85,-2.2 1.9,-2.2
        grid town origin 400 0 spacing 100 100 nodes 5 5
        1.4,-2 1.52,-2 1.64,-2 1.74,-2 1.84,-2
        1.4,-2.1 1.519999,-2.1 1.65,-2.13 1.74,-2.1 1.82,-2.1
        1.4,-2.2 1.52,-2.2 1.64,-2.2 1.72,-2.2 1.8,-2.2
        1.4,-2.3 1.52,-2.295 1.62,-2.3 1.72,-2.3 1.8,-2.3
        1.4,-2.4 1.5,-2.4 1.6,-2.4 1.7,-2.4 1.8,-2.4

        """,
    }

    expect run_command("dump smooth.grid") == smooth
    expect run_command("blend survey.grid -o smooth.grid --limit 0.079999").exit_code == 2
    expect run_command("dump smooth.grid") == smooth

    expect run_command("blend smooth.grid town dock town -o again.grid --width 1000")
      == CommandResult {
        stdout: """
          dock: 0 nodes changed
          town: 0 nodes changed
          6 seams checked, 0 with a jump over 0.001 m

          """,
      }

    expect read_file_bytes("again.grid") == read_file_bytes("smooth.grid")
  })
}

test "blend writes its output even if jumps remain, and reports them as check does" with scenarios {
  with_tool(() => {
    build_file("survey", survey, order: "big")
    jumps = """
      dock, west edge, against town: 0.03 m at 800 200 (east 0.03, north 0)
      dock, east edge, against national: 0.03 m at 900 0 (east 0.03, north 0)
      dock, north edge, against national: 0.03 m at 800 200 (east 0.03, north 0)
      6 seams checked, 3 with a jump over 0.02 m

      """
    expect run_command("blend survey.grid town -o half.grid --tolerance 0.02") == CommandResult {
      exit_code: 1,
      stdout: "town: 10 nodes changed, most at 400 300 (east -0.08, north 0.02)\n" + jumps,
    }

    expect run_command("check half.grid --tolerance 0.02")
      == CommandResult { exit_code: 1, stdout: jumps }
  })
}

test "a blend keeps the byte order, and replaces an output that has the other" with scenarios {
  with_tool(() => {
    (order, other) = each(("big", "little"), ("little", "big"))
    build_file("survey", survey, order)
    build_file("x", national, order: other)
    surveyed = read_file_bytes("survey.grid")

    expect run_command("blend survey.grid -o x.grid").exit_code == 0
    expect run_command("info x.grid") == run_command("info survey.grid")
    expect read_file_bytes("survey.grid") == surveyed
  })
}

test "a file with only a base is copied, and checked" with scenarios {
  with_tool(() => {
    build_file("x", "grid base origin 0 0 spacing 1 1 nodes 2 2\n0,0 0,0\n0,0 0,1\n")
    outcome = run_command("blend x.grid -o y.grid")
    expect outcome.exit_code == 1 and outcome == run_command("check x.grid")
    expect read_file_bytes("y.grid") == read_file_bytes("x.grid")
  })
}

// The text of a file whose local grid has two columns, and these rows.
fn strip(rows: Str) -> Text {
  "grid base origin -1 -1 spacing 9000 9000 nodes 2 2\n0,0 0,0\n0,0 0,0\n"
    + "grid local origin 0 0 spacing 1 1 nodes 2 {rows.count("\n")}\n{rows}"
}

test "blend counts the changed nodes, and names the largest change" with scenarios {
  with_tool(() => {
    (rows, line) = each(
      ("0,0 0,0\n0,0 0,-1\n", "1 node changed, most at 1 1 (east 0, north 1)"),
      ("0.4,0.4 0,0.5\n-0.5,0 0,0\n", "3 nodes changed, most at 1 0 (east 0, north -0.5)"),
      ("1,0 1,1\n".repeat(600), "1200 nodes changed, most at 0 0 (east -1, north 0)"),
    )
    build_file("x", strip(rows))
    expect run_command("blend x.grid -o y.grid")
      == CommandResult { stdout: "local: {line}\n4 seams checked, 0 with a jump over 0.001 m\n" }
  })
}

test "the limit is a meter unless it's given" with scenarios {
  with_tool(() => {
    build_file("x", strip("0,0 0,0\n0,0 0,-1.000001\n"))
    expect run_command("blend x.grid -o y.grid").exit_code == 2
    expect run_command("blend x.grid -o y.grid --limit 1.000001").exit_code == 0
  })
}

test "a refused blend says why, and leaves its output as it was" with scenarios {
  with_tool(() => {
    build_file("survey", survey, order: "big")
    expect run_command("trim survey.grid --district 0 0 600 800 -o west.grid") == CommandResult {}
    (arguments, reason) = each(
      (
        "survey.grid --limit 0.079999",
        "survey.grid: grid town needs a correction of 0.08 m at 400 300, which is over the limit",
      ),
      ("survey.grid town farm", "survey.grid: there's no grid named farm"),
      ("survey.grid national", "survey.grid: grid national is the base, which can't be blended"),
      ("west.grid", "west.grid: it's trimmed, so the real edges of its grids may be gone"),
      ("./n.grid", "n.grid: the output would overwrite the input"),
    )
    before = read_file_bytes("n.grid")
    expect run_command("blend {arguments} -o n.grid") == failed(reason)
    expect read_file_bytes("n.grid") == before
  })
}

test "blend refuses a length that's negative or too exact" with scenarios {
  with_tool(() => {
    build_file("survey", survey, order: "big")
    option = each("--width", "--limit", "--tolerance")
    outcome = run_command("blend survey.grid -o x.grid {option} {each("-0.000001", "1.0000001")}")
    expect outcome.exit_code == 2 and outcome.stdout == "" and outcome.stderr.contains(option)
    expect read_file_bytes("x.grid") is none
  })
}

test "blend refuses a shift that would be too large to store" with scenarios {
  with_tool(() => {
    build_file(
      "x",
      """
        grid base origin 0 0 spacing 100 100 nodes 2 2
        0,-2147.4 0,-2147.4
        0,-2147.4 0,-2147.4
        grid local origin 0 0 spacing 10 100 nodes 2 2
        0,-2147.4 0,-2147
        0,-2147.4 0,-2147
        """,
    )
    expect run_command("blend x.grid -o y.grid --width 20")
      == failed("x.grid: grid local would have a shift at 0 0 that's too large to store")
    expect read_file_bytes("y.grid") is none
  })
}

test "whatever fails, a blend leaves the old output or the new one" with scenarios {
  with_tool(() => {
    build_file("survey", survey, order: "big")
    check_all_or_nothing("blend survey.grid -o n.grid")
  })
}
