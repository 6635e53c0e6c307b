// Lists of points and grid text mean the same, however their lines end.
import server/scenarios { CommandResult, read_file_bytes, run_command, write_file }
import ../main { build_file, harbor, national, with_tool }

table Ending      | text: Str {
  unix            | "\n"
  windows         | "\r\n"
  macintosh       | "\r"
  converted_twice | "\r\r\n"
}

// Uses the endings in turn, and then starts again with the first.
fn ended_by(lines: [Str], endings: [Ending]) -> Text {
  var text = ""
  for i, line in lines { text.add("{line}{endings[i % endings.size].text}") }
  text
}

test "a carriage return by itself ends a line of points" with scenarios {
  with_tool(() => {
    expect run_command("convert n.grid", input: "405000 115000 a\r415000 105000 b\r")
      == CommandResult { stdout: "405001.100000 114997.700000 a\n415001.350000 104997.880000 b\n" }

    expect run_command("reverse n.grid", input: "# Marks\r405001.1 114997.7\r")
      == CommandResult { stdout: "# Marks\n405000.000000 115000.000000\n" }
  })
}

table PointLine | text: Str {
  point         | "405000 115000"
  labeled       | "415000 105000 Mill Hill"
  outside       | "0 0"
  malformed     | "405000"
  comment       | "# Marks"
  blank         | " "
}

test "each line of points gets its own answer, however it ends" (
  lines: [PointLine; 5],
  endings: [Ending; 5],
  is_reversed: Bool,
) with scenarios {
  with_tool(() => {
    command = if is_reversed { "reverse n.grid" } else { "convert n.grid" }
    texts = lines.map(line => line.text)
    outcome = run_command(command, input: ended_by(texts, endings))
    expect outcome.stdout.lines().size == lines.size
    expect outcome == run_command(command, input: ended_by(texts, [Ending.unix]))
  })
}

test "a carriage return by itself ends a comment in grid text" with scenarios {
  with_tool(() => {
    build_file("both", national + harbor.replace("\n", "\r"))
    expect run_command("info both.grid").stdout.starts_with("little-endian, 3 grids")
  })
}

test "grid text gives the same file, or the same mistake, however its lines end" (
  endings: [Ending; 5],
  has_mistake: Bool,
) with scenarios {
  with_tool(() => {
    text = (national + harbor).utf8_lossy() + if has_mistake { "0,0" } else { "" }
    lines = text.lines().filter(line => not line.is_empty())
    write_file("x.txt", ended_by(lines, [Ending.unix]))
    expected = run_command("build x.txt -o expected.grid")
    expect expected.exit_code == if has_mistake { 2 } else { 0 }

    write_file("x.txt", ended_by(lines, endings))
    expect run_command("build x.txt -o x.grid") == expected
    expect read_file_bytes("x.grid") == read_file_bytes("expected.grid")
  })
}
