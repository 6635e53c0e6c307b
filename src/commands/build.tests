// Tests of `build`, and `dump`, which undoes it.
import server/scenarios {
  check_all_or_nothing, read_file, read_file_bytes, run_command, write_file,
}
import ../main { build_file, failed, national, with_tool }

test "dump and build change the byte order, and nothing else" with scenarios {
  with_tool(() => {
    dumped = run_command("dump n.grid")
    build_file("big", dumped.stdout, order: "big")
    expect run_command("info big.grid").stdout.starts_with("big-endian")
    expect read_file_bytes("big.grid") != read_file_bytes("n.grid")
    expect run_command("dump big.grid") == dumped
  })
}

test "bad input is explained, and nothing is written" with scenarios {
  with_tool(() => {
    expect run_command("info x") == failed("x: no such file or folder")
    expect run_command("info national.txt") == failed("national.txt: it isn't a shift grid file")
    write_file("empty.txt", "")
    expect run_command("build empty.txt -o x") == failed("empty.txt: line 1: there's no grid")
    write_file("twice.txt", national + national)
    expect run_command("build twice.txt -o x")
      == failed("twice.txt: there's already a grid named national")
    expect read_file("x") is none

    expect run_command("build national.txt -o ./national.txt")
      == failed("./national.txt: the output would overwrite the input")
    expect run_command("frob").exit_code == 2
  })
}

test "whatever fails, a build leaves the old file or the new one" with scenarios {
  with_tool(() => check_all_or_nothing("build national.txt -o n.grid --byte-order big"))
}
