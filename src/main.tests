// These tests run the real main on a simulated machine.
import server/scenarios { CommandResult, run_command, write_file }

const sample =
  `{"sprites": [{"name": "flag", "appearances": 3, "frames": ["a.txt", "b.pgm", "c.pgm"]}]}`

fn with_tool(scene: fn()) {
  scenarios.run(
    main,
    autostart: false,
    files: [
      ("art/sprites.json", sample),
      ("art/a.txt", "#...\n....\n....\n....\n"),
      ("art/b.pgm", "P2 4 4 255\n0 0 0 1\n0 0 0 0\n0 0 0 0\n0 0 0 0\n"),
      ("art/c.pgm", "P5 4 4 255\n\0\0\0\0\0\0\0\0\0\0\0\0x\0\0\0"),
      ("art/small.txt", "##\n"),
      ("secret.txt", "#\n"),
    ],
    scene,
  )
}

fn refusal(exit_code: u8, message: Str) -> CommandResult {
  CommandResult { exit_code, stderr: "sprite-outlines: {message}\n" }
}

test "one outline wraps the pixels of all three frames" with scenarios {
  with_tool(() => {
    stdout = """
      sprite  size  appearances  corners  saved         outline
      flag     4x4            3        5    4.5  28.1%  0,0 4,0 4,1 1,4 0,4

      Corners used: 5 of 9
      Pixels saved over all appearances: 13.5 of 48.0 (28.1%)
      After paying for extra corners: 10.5 (21.9%)

      """
    expect run_command("art --budget 9 --corner-cost 1") == CommandResult { stdout }
  })
}

test "a tight budget or a costly corner leaves the plain rectangle" with scenarios {
  options = each("-b 4 -c 1", "-b 9 -c 5")
  with_tool(() => {
    stdout = `{"sprites":[{"name":"flag","width":4,"height":4,"appearances":3,`
      + `"is_plain_rectangle":true,"area":16.0,"saved":0.0,"outline":[[0,0],[4,0],[4,4],[0,4]]}],`
    expect run_command("art --json {options}").stdout.starts_with(stdout)
  })
}

test "a budget that's too small is refused" with scenarios {
  with_tool(() => {
    expect run_command("art -b 3 -c 1")
      == refusal(1, "the budget is too small: the simplest outlines found need 4 corners")
  })
}

test "both numbers are needed, and neither may be negative" with scenarios {
  options = each("-b 9", "-c 1", "-b -1 -c 1", "-b 9 -c -1")
  with_tool(() => { expect run_command("art {options}").exit_code == 2 })
}

table Mistake  | right: Str                  | wrong: Str      | message: Str {
  missing_mask | "b.pgm"                     | "x.pgm"         | "art/x.pgm: no such file or folder"
  outside      | "b.pgm"                     | "../secret.txt" | "../secret.txt: a mask has to be inside the folder"
  other_size   | "b.pgm"                     | "small.txt"     | "small.txt: it's 2x1, but its sprite's first frame is 4x4"
  not_a_mask   | "b.pgm"                     | "sprites.json"  | "sprites.json: line 1: expected a PGM image, or rows of # and ."
  blank_name   | "flag"                      | " "             | `sprites.json: "sprites[0].name": can't be blank`
  no_frames    | `"a.txt", "b.pgm", "c.pgm"` | ""              | `sprites.json: "sprites[0].frames": needs at least one mask`
  negative     | "3"                         | "-3"            | `sprites.json: "sprites[0].appearances": must be at least 0, and not too large`
}

test "a mistake in the list is explained" with scenarios {
  mistake = each(Mistake.all)
  with_tool(() => {
    write_file("art/sprites.json", sample.replace(mistake.right, mistake.wrong))
    expect run_command("art -b 9 -c 1") == refusal(2, mistake.message)
  })
}

fn run_with_sprites(names: [Str], appearances: Int) -> CommandResult {
  entries = names.map(
    name => "\{\"name\": \"{name}\", \"appearances\": {appearances}, \"frames\": [\"a.txt\"]}"
  )
  write_file("art/sprites.json", `{"sprites": [` + entries.join(",") + "]}")
  run_command("art -b 99 -c 1")
}

test "the list is checked as a whole" with scenarios {
  with_tool(() => {
    expect run_with_sprites(["a", "b", "a"], 1)
      == refusal(2, `sprites.json: two sprites are named "a"`)
    expect run_with_sprites(["a", "b"], 1 << 55)
      == refusal(2, "sprites.json: too many appearances to count their pixels")
    expect run_with_sprites([], 1).stdout.contains("Corners used: 0 of 99")
  })
}
