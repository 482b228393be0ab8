// The command refuses bad options, lists and masks, and says what's wrong.
import server/scenarios { CommandResult, run_command, write_file }
import ../main { Listing, dot, ramp, refusal, run_on, sample, with_tool, write_sprites }

table Mistake  | right: Str                  | wrong: Str                    | message: Str {
  missing_mask | "b.pgm"                     | "x.pgm"                       | "art/x.pgm: no such file or folder"
  outside      | "b.pgm"                     | "../secret.txt"               | "../secret.txt: a mask's path can't have a .. part"
  no_file_name | "b.pgm"                     | ""                            | ": a mask needs a valid file name"
  other_size   | "b.pgm"                     | "small.txt"                   | "small.txt: it's 2x1, but its sprite's first frame is 4x4"
  not_a_mask   | "b.pgm"                     | "sprites.json"                | "sprites.json: line 1: expected a PGM image, or rows of # and ."
  absolute     | "b.pgm"                     | "/secret.txt"                 | "/secret.txt: a mask has to be inside the folder"
  misspelled   | `"name"`                    | `"frame": "x", "name"`        | `sprites.json: "sprites[0]": line 1: frame isn't allowed here. Did you mean frames?`
  two_lists    | `"name"`                    | `"frames": ["a.txt"], "name"` | `sprites.json: "sprites[0].frames": appears twice`
  blank_name   | "flag"                      | " "                           | `sprites.json: "sprites[0].name": can't be blank`
  no_frames    | `"a.txt", "b.pgm", "c.pgm"` | ""                            | `sprites.json: "sprites[0].frames": needs at least one mask`
  negative     | "3"                         | "-3"                          | `sprites.json: "sprites[0].appearances": must be at least 0, and not too large`
}

table Damage | mask: Str               | message: Str {
  empty      | ""                      | "the mask has no pixels"
  uneven     | "##\n#"                 | "line 2 isn't as long as line 1"
  bad_header | "P2 4"                  | "the PGM header needs a width, a height and a maximum from 1 to 65535"
  bad_sample | "P2 1 1 1 2"            | "a pixel isn't a number from 0 to the header's maximum"
  cut_short  | "P2 4 4 1 0"            | "the image has fewer pixels than its header says"
  two_frames | "P2 1 1 1 0 P2 1 1 1 1" | "there's more after the last pixel, and a file holds just one frame"
}

fn run_with_names(names: [Str], appearances: Int) -> CommandResult {
  write_sprites(names.map(name => Listing { name, appearances, frames: [dot(4, 0, 0)] }))
  run_command("art -b 99 -c 1")
}

test "a budget that's too small is refused" with scenarios {
  with_tool(() => {
    expect run_command("art -b 3 -c 1")
      == refusal(1, "the budget is too small: the simplest outlines found need 4 corners")
  })
}

test "both numbers are needed, and neither may be negative" with scenarios {
  options = each("-b 9", "-c 1", "-b -1 -c 1", "-b 9 -c -1")
  with_tool(() => { expect run_command("art {options}").exit_code == 2 })
}

test "a negative, fractional or missing padding is refused" with scenarios {
  value = each("-1", "1.5", "wide", "", "--dents")
  with_tool(() => {
    ended = run_command("art -b 9 -c 1 --padding {value}")
    expect ended.exit_code == 2 and ended.stdout == ""
    expect ended.stderr.lines()[0].contains("--padding")
  })
}

test "a mistake in the list is explained, whatever the options are" with scenarios {
  mistake = each(Mistake.all)
  option = each("", "--dents", "--padding 1")
  with_tool(() => {
    write_file("art/sprites.json", sample.replace(mistake.right, mistake.wrong))
    expect run_command("art -b 9 -c 1 {option}") == refusal(2, mistake.message)
  })
}

test "the list is checked as a whole" with scenarios {
  with_tool(() => {
    expect run_with_names(["a", "b", "a"], 1)
      == refusal(2, `sprites.json: two sprites are named "a"`)
    expect run_with_names(["a", "b"], 1 << 55)
      == refusal(2, "sprites.json: too many appearances to count their pixels")
    expect run_with_names([], 1).stdout.contains("Corners used: 0 of 99")
  })
}

test "two sprites can't share a name, even if they differ otherwise" with scenarios {
  with_tool(() => {
    write_sprites([1, 2].map(appearances => Listing { name: "ramp", appearances, frames: [ramp] }))
    expect run_command("art -b 8 -c 0") == refusal(2, `sprites.json: two sprites are named "ramp"`)
  })
}

test "a later frame has to be as large as the first" with scenarios {
  with_tool(() => {
    expect run_on([(1, [ramp, "##\n"])], "-b 8 -c 0")
      == refusal(2, "0-1.txt: it's 2x1, but its sprite's first frame is 4x4")
  })
}

test "an image that lacks just its last pixel is refused" with scenarios {
  with_tool(() => {
    expect run_on([(1, ["P2\n2 2\n255\n0 9\n0\n"])], "-b 8 -c 0")
      == refusal(2, "0-0.txt: the image has fewer pixels than its header says")
  })
}

test "a damaged frame is never skipped, wherever it comes in the animation" with scenarios {
  damage = each(Damage.all)
  file = each("a.txt", "b.pgm", "c.pgm")
  with_tool(() => {
    write_file("art/{file}", damage.mask)
    expect run_command("art -b 9 -c 1") == refusal(2, "{file}: {damage.message}")
  })
}

test "a drawing that starts with an empty line is told so" with scenarios {
  with_tool(() => {
    write_file("art/a.txt", "\n##\n##\n")
    expect run_command("art -b 4 -c 0") == refusal(2, "a.txt: line 1 is empty")
  })
}
