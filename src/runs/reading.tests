// The command finds and reads each frame that the list names.
import system
import server/scenarios { run_command, write_file }
import ../main { expect_outlines, run_on, sample, with_tool }

test "a frame is found even if its path has a . or a doubled slash" with scenarios {
  spelling = each("./b.pgm", ".//b.pgm", "walk/./1.txt", "walk//1.txt")
  with_tool(() => {
    expected = run_command("art -b 9 -c 1")
    write_file("art/walk/1.txt", "...#\n....\n....\n....\n")
    write_file("art/sprites.json", sample.replace("b.pgm", spelling))
    expect run_command("art -b 9 -c 1") == expected
  })
}

// In a Path, U+10FE80 stands for the lone byte 0x80.
test "a frame is read from the file with exactly its name" with scenarios {
  with_tool(() => {
    expected = run_command("art -b 9 -c 1")
    name = "\u{10fe80}.txt"
    write_file("art/{system.decode_file_name(name)}", "...#\n....\n....\n....\n")
    write_file("art/{name}", "....\n....\n....\n....\n")
    write_file("art/sprites.json", sample.replace("b.pgm", name))
    expect run_command("art -b 9 -c 1") == expected
  })
}

test "a comment may follow P2 at once, but a number may not" with scenarios {
  with_tool(() => {
    expect_outlines(run_on([(1, ["P2# alpha\n2 1 255\n0 7\n"])], "-b 4 -c 0"), ["1,0 2,0 2,1 1,1"])
    ended = run_on([(1, ["P21 1 1 1\n"])], "-b 4 -c 0")
    expect ended.exit_code == 2 and ended.stdout == "" and ended.stderr.contains("the PGM header")
  })
}
