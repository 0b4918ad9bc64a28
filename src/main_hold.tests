// These tests run the real main with --hold.
import server/scenarios {
  CommandResult, check_all_or_nothing, check_concurrent, main_host, read_file, read_file_bytes,
  run_command, write_file,
}
import random
import ./testing/drawn
import ./testing/samples { cube, file_of, fin, inside_out, open_box, point, turned }
import ./main { on_a_machine, refusal, with_input }

test "a model that isn't ready is held back, and can be mended from there" with scenarios {
  var given = open_box()
  given[0] = turned(given[0])
  on_a_machine(() => {
    write_file("inbox/cup.stl", file_of(given))
    write_file("held/cup.stl", "an older file\n")
    write_file("queue/list.txt", "job6\n")
    expect run_command("inbox/cup.stl queue/job7.stl --hold held") == CommandResult {
      exit_code: 1,
      stdout: """
        Read 11 triangles.
        Turned 1 triangle around.
        Holes:
          28.285 wide at (45.333, 38.667, 52), 3 edges: left open, too large
        Surfaces:
          solid, not closed, 11 triangles
        Edges that prevent printing:
          (32, 32, 52) to (52, 52, 52): open
          (52, 32, 52) to (32, 32, 52): open
          (52, 52, 52) to (52, 32, 52): open
        Held back as held/cup.stl
        Wrote 11 triangles. Not ready to print: 3 bad edges.

        """,
    }

    expect read_file_bytes("held/cup.stl") == file_of(open_box())
    expect run_command("queue/job7.stl check.stl")
      == refusal(2, "\"queue/job7.stl\": no such file or folder")

    expect run_command("held/cup.stl queue/job7.stl --max-hole 30") == CommandResult {
      stdout: """
        Read 11 triangles.
        Holes:
          28.285 wide at (45.333, 38.667, 52), 3 edges: filled
        Surfaces:
          solid, closed, 12 triangles
        Wrote 12 triangles. Ready to print.

        """,
    }
  })
}

test "a model that trimming makes ready isn't held, and FOLDER needn't exist" with scenarios {
  spare = fin(point(32.0, 32.0, 32.0), point(52.0, 32.0, 32.0), point(42.0, 36.0, 36.0))
  with_input(file_of(cube(32.0, 52.0) + spare), () => {
    expect run_command("in.stl out.stl --hold nowhere --trim 30") == CommandResult {
      stdout: """
        Read 13 triangles.
        Scraps:
          20 wide at (42, 34, 34), 1 triangle: dropped
        Surfaces:
          solid, closed, 12 triangles
        Wrote 12 triangles. Ready to print.

        """,
    }

    expect read_file_bytes("out.stl") == file_of(cube(32.0, 52.0))
    expect not main_host().edit_disk(disk => disk.is_folder("nowhere"))
  })
}

test "a closed model that's truncated is held, and an older OUTPUT stays" with scenarios {
  (box, older) = (cube(32.0, 52.0), file_of(cube(32.0, 40.0)))
  on_a_machine(() => {
    write_file("My box.v2.STL", file_of(box + box)[..84 + 50 * 12])
    write_file("out.stl", older)
    write_file("shop/held/list.txt", "none\n")
    expect run_command("'My box.v2.STL' out.stl --hold shop/held/") == CommandResult {
      exit_code: 1,
      stdout: """
        Read 12 triangles. The file is truncated: its count says 24.
        Surfaces:
          solid, closed, 12 triangles
        Held back as shop/held/My box.v2.STL
        Wrote 12 triangles. Closed, but part of the model may be missing.

        """,
    }

    expect read_file_bytes("shop/held/My box.v2.STL") == file_of(box)
    expect read_file_bytes("out.stl") == older
  })
}

test "FOLDER is never made, and can't be empty" with scenarios {
  with_input(file_of(open_box()), () => {
    expect run_command("in.stl out.stl --hold nowhere")
      == refusal(3, "\"nowhere/in.stl\": no such file or folder")
    expect not main_host().edit_disk(disk => disk.is_folder("nowhere"))

    write_file("sound.stl", file_of(cube(32.0, 52.0)))
    expect run_command("sound.stl out.stl --hold ''")
      == refusal(2, "--hold: the path is empty (see --help)")
    expect read_file_bytes("out.stl") is none
  })
}

test "the report gives FOLDER as it was typed, in just one line" with scenarios {
  (folder, name, shown) = each(
    ("./held/.", "cup", "./held/./cup"),
    ("held//", "tasse é.stl", "held//tasse é.stl"),
    ("held", "a\nReady to print.", "held/a\u{fffd}Ready to print."),
  )
  on_a_machine(() => {
    write_file("inbox/{name}", file_of(open_box()))
    write_file("held/list.txt", "none\n")
    result = run_command("'inbox/{name}' out.stl --hold {folder}")
    expect result.stdout.contains(": open\nHeld back as {shown}\nWrote 11 triangles.")
    expect read_file_bytes("held/{name}") == file_of(open_box())
  })
}

test "--hold doesn't let the input be overwritten" with scenarios {
  bytes = file_of(inside_out(open_box()))
  with_input(bytes, () => {
    write_file("held/list.txt", "none\n")
    expect run_command("in.stl out.stl --hold .")
      == refusal(2, "the held file would overwrite INPUT")
    expect run_command("in.stl ./in.stl --hold held") == refusal(2, "OUTPUT would overwrite INPUT")
    expect read_file_bytes("out.stl") is none and read_file_bytes("held/in.stl") is none

    expect run_command("in.stl out.stl --hold . --max-hole 30").exit_code == 0
    expect read_file_bytes("in.stl") == bytes
  })
}

test "a model that isn't ready isn't held as OUTPUT itself" with scenarios {
  folder = each("queue", "./queue/", "queue/../queue")
  with_input(file_of(open_box()), () => {
    write_file("queue/list.txt", "job6\n")
    command = "in.stl queue/in.stl --hold {folder}"
    expect run_command(command) == refusal(2, "the held file would be OUTPUT")
    expect read_file_bytes("queue/in.stl") is none

    expect run_command("{command} --max-hole 30").exit_code == 0
    ready = read_file_bytes("queue/in.stl") else panic("nothing was written")
    expect run_command(command) == refusal(2, "the held file would be OUTPUT")
    expect read_file_bytes("queue/in.stl") == ready
  })
}

test "--hold only moves the file and adds a line, and only if the exit code is 1" (
  seed: u64,
  is_trimming: Bool,
) with scenarios {
  var rng = random.new(seed)
  var triangles = drawn.some_turned(edit rng, drawn.sound_model(edit rng))
  if rng.below(2) == 0 { _ = triangles.remove(rng.below(triangles.size)) }
  whole = file_of(triangles)
  bytes = match rng.below(6) {
    0 => copy whole[..rng.below(whole.size)]
    1 => whole + List.filled(51, u8('x'))
    else => whole
  }

  options = "--max-hole {rng.below(30)}" + if is_trimming { " --trim 5" } else { "" }
  with_input(bytes, () => {
    write_file("out.stl", "an older output")
    write_file("held/in.stl", "an older held file")
    plain = run_command("in.stl plain.stl {options}")
    result = run_command("in.stl out.stl {options} --hold held")
    if plain.exit_code == 1 {
      var lines = plain.stdout.lines().map(line => "{line}\n")
      lines.insert(lines.size - 1, "Held back as held/in.stl\n")
      expect result == CommandResult { exit_code: 1, stdout: lines.join("") }
      expect read_file_bytes("held/in.stl") == read_file_bytes("plain.stl")
      expect read_file("out.stl") == "an older output"
    } else {
      expect result == plain
      expect read_file("held/in.stl") == "an older held file"
      expect read_file_bytes("out.stl")
        == (read_file_bytes("plain.stl") else copy "an older output".bytes)
    }
  })
}

test "whatever fails, the held file is the old one or the new one, and OUTPUT stays"
    with scenarios {
  with_input(file_of(open_box()), () => {
    write_file("out.stl", "an earlier repair")
    write_file("held/in.stl", "an earlier try")
    check_all_or_nothing("in.stl out.stl --hold held")
  })
}

test "two runs that hold models of one name act as if one ran after the other" with scenarios {
  with_input(file_of(open_box()), () => {
    write_file("other/in.stl", file_of(cube(0.0, 20.0)[1..]))
    write_file("held/list.txt", "none\n")
    check_concurrent("in.stl out.stl --hold held", "other/in.stl out.stl --hold held")
  })
}
