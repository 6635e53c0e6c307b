import server/scenarios {
  CommandResult, check_all_or_nothing, read_file_bytes, run_command, write_file,
}
import ../main { build_file, failed, harbor, national, with_tool }

test "insert gives the file that a build of both would" with scenarios {
  with_tool(() => {
    order = each("big", "little")
    build_file("both", national + harbor, order)
    build_file("n", national, order)
    expect run_command("insert n.grid harbor.txt") == CommandResult {}
    expect read_file_bytes("n.grid") == read_file_bytes("both.grid")
    expect run_command("info n.grid").stdout.ends_with("3 x 2 nodes, inside valley\n")
  })
}

test "an insert adds every grid in its text, in order" with scenarios {
  with_tool(() => {
    three = concat([
      harbor,
      "grid a origin 400000 100000 spacing 10 20 nodes 2 2\n1,2 1,2\n1,2 1,2\n",
      "grid b origin 400000 100000 spacing 2 1 nodes 2 2\n3,4 3,4\n3,4 3,4\n",
    ])
    write_file("three.txt", three)
    build_file("all", national + three)
    expect run_command("insert n.grid three.txt") == CommandResult {}
    expect read_file_bytes("n.grid") == read_file_bytes("all.grid")
    expect run_command("info n.grid").stdout.ends_with(
      "\nb: east 400000 to 400002, north 100000 to 100001, spacing 2 x 1, 2 x 2 nodes, inside a\n"
    )
  })
}

test "a refused insert says why, and leaves the file as it was" with scenarios {
  with_tool(() => {
    before = read_file_bytes("n.grid")
    (header, reason) = each(
      ("x origin 0 0 spacing 2 2 nodes 2 2", "grid x isn't inside the base grid, national"),
      (
        "x origin 400000 100000 spacing 20000 5000 nodes 2 2",
        "grid x isn't finer than the base grid, national",
      ),
      ("valley origin 400000 100000 spacing 2 2 nodes 2 2", "there's already a grid named valley"),
      (
        "x origin 400000 100000 spacing 2 2 nodes 2 3",
        "line 7: a grid has fewer rows than its first line says",
      ),
    )
    write_file("x.txt", concat([harbor, "grid {header}\n0,0 0,0\n0,0 0,0\n"]))
    expect run_command("insert n.grid x.txt") == failed("x.txt: {reason}")
    expect read_file_bytes("n.grid") == before
  })
}

test "if one grid doesn't fit, none is inserted" with scenarios {
  with_tool(() => {
    before = read_file_bytes("n.grid")
    write_file("two.txt", concat([
      harbor,
      "grid x origin 409999 100000 spacing 2 2 nodes 2 2\n0,0 0,0\n0,0 0,0",
    ]))
    expect run_command("insert n.grid two.txt") == failed(
      "two.txt: grid x overlaps grid valley, but neither is a finer grid inside the other"
    )
    expect read_file_bytes("n.grid") == before

    expect run_command("insert x.grid harbor.txt") == failed("x.grid: no such file or folder")
    expect read_file_bytes("x.grid") is none
  })
}

test "whatever fails, an insert leaves the old file or the new one" with scenarios {
  with_tool(() => check_all_or_nothing("insert n.grid harbor.txt"))
}
