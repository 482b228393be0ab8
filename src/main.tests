// Runs the real main on a simulated machine. This has the tests of its report, and the helpers that
// they share with those in runs/, where each other subject has a file.
import server/scenarios { CommandResult, run_command, write_file }
import ./geometry { Point }
import ./helpers { Pixel, Pixels, drawing_of, mask_where, small_size }
import ./polygons { crosses_itself, holds_pixel, shoelace }

pub const sample =
  `{"sprites": [{"name": "flag", "appearances": 3, "frames": ["a.txt", "b.pgm", "c.pgm"]}]}`

// The folder art starts with the sample, whose three frames are in the three formats.
pub fn with_tool(scene: fn()) {
  scenarios.run(
    main,
    autostart: false,
    files: [
      ("art/sprites.json", sample),
      ("art/a.txt", "#...\n....\n....\n....\n"),
      ("art/b.pgm", "P2 4 4 255\n0 0 0 1\n0 0 0 0\n0 0 0 0\n0 0 0 0\n"),
      ("art/c.pgm", "P5 4 4 255\n\0\0\0\0\0\0\0\0\0\0\0\0x\0\0\0"),
      ("art/small.txt", "##\n"),
      ("secret.txt", "#\n"),
    ],
    scene,
  )
}

// A sprite for the list, with the contents of each of its mask files.
pub data Listing { name: Text, appearances: Int, frames: List<Text> }

// Replaces the sample's list. It's spelled out here, so that it shares no mistake with the reader.
pub fn write_sprites(sprites: [Listing]) {
  var entries = List<Text>()
  for i, sprite in sprites {
    Listing { name, appearances, frames } = sprite
    for n, frame in frames { write_file("art/{i}-{n}.txt", frame) }
    files = List.filled_by(frames.size, n => "\"{i}-{n}.txt\"").join(",")
    entries.push("\{\"name\": \"{name}\", \"appearances\": {appearances}, \"frames\": [{files}]}")
  }

  write_file("art/sprites.json", `{"sprites": [` + entries.join(",") + "]}")
}

// Takes each sprite's appearances and frames, and names the sprites 0, 1 and so on.
pub fn run_on(sprites: [(Int, List<Text>)], options: Str) -> CommandResult {
  write_sprites(List.filled_by(sprites.size, i => {
    Listing { name: "{i}", appearances: sprites[i].0, frames: sprites[i].1 }
  }))

  run_command("art {options}")
}

pub fn refusal(exit_code: u8, message: Str) -> CommandResult {
  CommandResult { exit_code, stderr: "sprite-outlines: {message}\n" }
}

// Reads the words such as 3,4 in a row of the table.
pub fn printed_corners(row: Str) -> List<Point> {
  row.words().filter_map(word => {
    (x, y) = word.cut(',')
    Point { x: try x.to_int(), y: try (try y).to_int() }
  })
}

pub fn expect_outlines(ended: CommandResult, expected: [Str]) {
  expect ended.exit_code == 0
  for i, corners in expected {
    expect printed_corners(ended.stdout.lines()[i + 1]) == printed_corners(corners)
  }
}

// A square drawing with one visible pixel.
pub fn dot(size: Size, x: Size, y: Size) -> Text {
  drawing_of(mask_where(size, size, (column, row) => column == x and row == y))
}

type Side = Int where 1 <= it <= small_size
type Few = Int where 0 <= it <= 8
type Frames = List<Pixels> where 1 <= it.size <= 4

// A pixel that's past the edge wraps around.
data Artwork { width: Side, height: Side, frames: Frames, appearances: Few }

fn Artwork.listed_as(self, name: Str) -> Listing {
  frames = @frames.map(pixels => {
    drawing_of(mask_where(@width, @height, (x, y) => {
      pixels.any(pixel => pixel.x % @width == x and pixel.y % @height == y)
    }))
  })

  Listing { name, appearances: @appearances, frames }
}

test "one outline wraps the pixels of all three frames" with scenarios {
  with_tool(() => {
    stdout = """
      sprite  size  appearances  corners  saved         outline
      flag     4x4            3        5    4.5  28.1%  0,0 4,0 4,1 1,4 0,4

      Corners used: 5 of 9
      Pixels saved over all appearances: 13.5 of 48.0 (28.1%)
      After paying for extra corners: 10.5 (21.9%)

      """
    expect run_command("art --budget 9 --corner-cost 1") == CommandResult { stdout }
  })
}

test "a tight budget or a costly corner leaves the plain rectangle" with scenarios {
  options = each("-b 4 -c 1", "-b 9 -c 5")
  with_tool(() => {
    stdout = `{"sprites":[{"name":"flag","width":4,"height":4,"appearances":3,`
      + `"is_plain_rectangle":true,"area":16.0,"saved":0.0,"outline":[[0,0],[4,0],[4,4],[0,4]]}],`
    expect run_command("art --json {options}").stdout.starts_with(stdout)
  })
}

test "the corners in each row of the table keep the spec's rules for that row's name" (
  artworks: [Artwork; 3],
  spare: Few,
  corner_cost: Few,
) with scenarios {
  with_tool(() => {
    names = ["wolf", "ant", "moth"]
    write_sprites(List.filled_by(names.size, i => artworks[i].listed_as(names[i])))
    ended = run_command("art -b {12 + spare} -c {corner_cost}")
    expect ended.exit_code == 0

    var used = 0
    for i, artwork in artworks {
      Artwork { width, height, frames, .. } = artwork
      row = ended.stdout.lines()[i + 1]
      corners = printed_corners(row)
      expect row.starts_with("{names[i]} ")
      expect not crosses_itself(corners)
      expect corners.all(corner => 0 <= corner.x <= width and 0 <= corner.y <= height)
      for pixels in frames {
        expect pixels.all(pixel => holds_pixel(corners, pixel.x % width, pixel.y % height))
      }

      saved = 2 * width * height - shoelace(corners)
      expect saved >= 2 * corner_cost * max(corners.size - 4, 0)
      expect row.words().get(4) == "{saved / 2}.{saved % 2 * 5}"
      expect row.ends_with("(plain rectangle)") == (saved == 0)
      used += corners.size
    }

    expect used <= 12 + spare and ended.stdout.contains("Corners used: {used} of {12 + spare}\n")
  })
}

test "a padded pixel is wrapped as a square" with scenarios {
  with_tool(() => {
    stdout = """
      sprite  size  appearances  corners  saved         outline
      0        9x9            1        4   56.0  69.1%  2,2 7,2 7,7 2,7

      Corners used: 4 of 4
      Pixels saved over all appearances: 56.0 of 81.0 (69.1%)
      After paying for extra corners: 56.0 (69.1%)

      """
    expect run_on([(1, [dot(9, 4, 4)])], "-b 4 -c 0 --padding 2") == CommandResult { stdout }
  })
}

test "a padding of 0 is the same as none" with scenarios {
  option = each("", "--padding 0")
  with_tool(() => {
    stdout = `{"sprites":[{"name":"0","width":9,"height":9,"appearances":1,`
      + `"is_plain_rectangle":false,"area":1.0,"saved":80.0,"outline":[[4,4],[5,4],[5,5],[4,5]]}],`
      + `"total":{"budget":4,"corners":4,"plain_area":81.0,"saved":80.0,"net_saved":80.0}}`
      + "\n"
    expect run_on([(1, [dot(9, 4, 4)])], "-b 4 -c 0 --json {option}") == CommandResult { stdout }
  })
}

test "every frame gets its margin" with scenarios {
  with_tool(() => {
    stdout = `{"sprites":[{"name":"0","width":9,"height":9,"appearances":3,`
      + `"is_plain_rectangle":false,"area":33.0,"saved":48.0,`
      + `"outline":[[1,1],[4,1],[8,5],[8,8],[5,8],[1,4]]}],`
      + `"total":{"budget":8,"corners":6,"plain_area":243.0,"saved":144.0,"net_saved":144.0}}`
      + "\n"
    expect run_on([(3, [dot(9, 2, 2), dot(9, 6, 6)])], "-b 8 -c 0 --padding 1 --json")
      == CommandResult { stdout }
  })
}

test "a dent follows the margin's edge" with scenarios {
  blank = "...........\n".repeat(2)
  bend = blank + "..#........\n".repeat(5) + "..#######..\n" + blank
  with_tool(() => {
    stdout = """
      sprite   size  appearances  corners  saved         outline
      0       11x10            2        6   68.0  61.8%  1,1 4,1 4,6 10,6 10,9 1,9

      Corners used: 6 of 6
      Pixels saved over all appearances: 136.0 of 220.0 (61.8%)
      After paying for extra corners: 132.0 (60.0%)

      """
    expect run_on([(2, [bend])], "-b 6 -c 1 --padding 1 --dents") == CommandResult { stdout }
  })
}

test "margins that meet close a gap" with scenarios {
  blank = "........\n".repeat(2)
  cup = blank + "..#..#..\n".repeat(4) + "..####..\n" + blank
  with_tool(() => {
    stdout = `{"sprites":[{"name":"0","width":8,"height":9,"appearances":1,`
      + `"is_plain_rectangle":false,"area":42.0,"saved":30.0,`
      + `"outline":[[1,1],[7,1],[7,8],[1,8]],"triangles":[[0,1,2],[0,2,3]]}],`
      + `"total":{"budget":12,"corners":4,"plain_area":72.0,"saved":30.0,"net_saved":30.0}}`
      + "\n"
    expect run_on([(1, [cup])], "-b 12 -c 0 --padding 1 --dents --json") == CommandResult { stdout }
  })
}

test "margins that meet join two pieces" with scenarios {
  blank = ".......\n".repeat(2)
  pair = blank + "..#....\n.......\n....#..\n" + blank
  with_tool(() => {
    stdout = """
      sprite  size  appearances  corners  saved         outline
      0        7x7            1        8   32.0  65.3%  1,1 4,1 4,3 6,3 6,6 3,6 3,4 1,4

      Corners used: 8 of 12
      Pixels saved over all appearances: 32.0 of 49.0 (65.3%)
      After paying for extra corners: 32.0 (65.3%)

      """
    expect run_on([(1, [pair])], "-b 12 -c 0 --padding 1 --dents") == CommandResult { stdout }
  })
}

test "a blank sprite has no margin, and keeps its rectangle" with scenarios {
  blank = "............\n"
  bar = blank.repeat(4) + "....####....\n" + blank.repeat(5)
  with_tool(() => {
    stdout = """
      sprite   size  appearances  corners  saved         outline
      0         4x3            5        4    0.0   0.0%  0,0 4,0 4,3 0,3 (plain rectangle)
      1       12x10            2        4   50.0  41.7%  1,1 11,1 11,8 1,8

      Corners used: 8 of 8
      Pixels saved over all appearances: 100.0 of 300.0 (33.3%)
      After paying for extra corners: 100.0 (33.3%)

      """
    expect run_on([(5, ["....\n".repeat(3)]), (2, [bar])], "-b 8 -c 4 --padding 3")
      == CommandResult { stdout }
  })
}

test "a margin never takes an outline out of its rectangle" with scenarios {
  options = each("-b 8 -c 0", "-b 8 -c 0 --dents")
  with_tool(() => {
    sprites: List<(Int, List<Text>)> = [(1, [dot(9, 1, 8)])]
    expect_outlines(run_on(sprites, "{options} --padding 2"), ["0,6 4,6 4,9 0,9"])
    expect_outlines(run_on(sprites, "{options} --padding {Int.max_value()}"), ["0,0 9,0 9,9 0,9"])
  })
}

// Draws a square around each pixel, as far as the sprite has room.
fn thickened(artwork: Artwork, margin: Int) -> Artwork {
  Artwork { width, height, .. } = artwork
  var frames = List<Pixels>()
  for pixels in artwork.frames {
    var squares = List<Pixel>()
    for pixel in pixels {
      (u, v) = (pixel.x % width, pixel.y % height)
      for y in max(v - margin, 0)..min(v + margin + 1, height) {
        for x in max(u - margin, 0)..min(u + margin + 1, width) { squares.push(Pixel { x, y }) }
      }
    }

    frames.push(squares)
  }

  Artwork { ..artwork, frames }
}

test "padding gives the same report as thickening every mask by hand" (
  artwork: Artwork,
  padding: Few,
  spare: Few,
  corner_cost: Few,
  allows_dents: Bool,
) with scenarios {
  command = "art -b {3 + spare} -c {corner_cost} --json {if allows_dents { "--dents" } else { "" }}"
  with_tool(() => {
    write_sprites([artwork.listed_as("wolf")])
    padded = run_command("{command} --padding {padding}")
    write_sprites([thickened(artwork, padding).listed_as("wolf")])
    expect padded == run_command(command)
    expect padded.exit_code == 0 or spare == 0
  })
}
