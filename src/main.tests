// Runs the real main on a simulated machine. This has the tests of its report, and the helpers that
// they share with those in runs/, where each other subject has a file.
import server/scenarios { CommandResult, run_command, write_file }
import ./geometry { Point }
import ./helpers { Pixels, drawing_of, mask_where, small_size }
import ./polygons { crosses_itself, holds_pixel, shoelace }

pub const sample =
  `{"sprites": [{"name": "flag", "appearances": 3, "frames": ["a.txt", "b.pgm", "c.pgm"]}]}`

// The folder art starts with the sample, whose three frames are in the three formats.
pub fn with_tool(scene: fn()) {
  scenarios.run(
    main,
    autostart: false,
    files: [
      ("art/sprites.json", sample),
      ("art/a.txt", "#...\n....\n....\n....\n"),
      ("art/b.pgm", "P2 4 4 255\n0 0 0 1\n0 0 0 0\n0 0 0 0\n0 0 0 0\n"),
      ("art/c.pgm", "P5 4 4 255\n\0\0\0\0\0\0\0\0\0\0\0\0x\0\0\0"),
      ("art/small.txt", "##\n"),
      ("secret.txt", "#\n"),
    ],
    scene,
  )
}

// A sprite for the list, with the contents of each of its mask files.
pub data Listing { name: Text, appearances: Int, frames: List<Text> }

// Replaces the sample's list. It's spelled out here, so that it shares no mistake with the reader.
pub fn write_sprites(sprites: [Listing]) {
  var entries = List<Text>()
  for i, sprite in sprites {
    Listing { name, appearances, frames } = sprite
    for n, frame in frames { write_file("art/{i}-{n}.txt", frame) }
    files = List.filled_by(frames.size, n => "\"{i}-{n}.txt\"").join(",")
    entries.push("\{\"name\": \"{name}\", \"appearances\": {appearances}, \"frames\": [{files}]}")
  }

  write_file("art/sprites.json", `{"sprites": [` + entries.join(",") + "]}")
}

// Takes each sprite's appearances and frames, and names the sprites 0, 1 and so on.
pub fn run_on(sprites: [(Int, List<Text>)], options: Str) -> CommandResult {
  write_sprites(List.filled_by(sprites.size, i => {
    Listing { name: "{i}", appearances: sprites[i].0, frames: sprites[i].1 }
  }))

  run_command("art {options}")
}

pub fn refusal(exit_code: u8, message: Str) -> CommandResult {
  CommandResult { exit_code, stderr: "sprite-outlines: {message}\n" }
}

// Reads the words such as 3,4 in a row of the table.
pub fn printed_corners(row: Str) -> List<Point> {
  row.words().filter_map(word => {
    (x, y) = word.cut(',')
    Point { x: try x.to_int(), y: try (try y).to_int() }
  })
}

pub fn expect_outlines(ended: CommandResult, expected: [Str]) {
  expect ended.exit_code == 0
  for i, corners in expected {
    expect printed_corners(ended.stdout.lines()[i + 1]) == printed_corners(corners)
  }
}

pub const ramp = "####\n###.\n##..\n#...\n"

// A square drawing with one visible pixel.
pub fn dot(size: Size, x: Size, y: Size) -> Text {
  drawing_of(mask_where(size, size, (column, row) => column == x and row == y))
}

type Side = Int where 1 <= it <= small_size
pub type Few = Int where 0 <= it <= 8
type Frames = List<Pixels> where 1 <= it.size <= 4

// A pixel that's past the edge wraps around.
pub data Artwork { width: Side, height: Side, frames: Frames, appearances: Few }

pub fn Artwork.listed_as(self, name: Str) -> Listing {
  frames = @frames.map(pixels => {
    drawing_of(mask_where(@width, @height, (x, y) => {
      pixels.any(pixel => pixel.x % @width == x and pixel.y % @height == y)
    }))
  })

  Listing { name, appearances: @appearances, frames }
}

test "one outline wraps the pixels of all three frames" with scenarios {
  with_tool(() => {
    stdout = """
      sprite  size  appearances  corners  saved         outline
      flag     4x4            3        5    4.5  28.1%  0,0 4,0 4,1 1,4 0,4

      Corners used: 5 of 9
      Pixels saved over all appearances: 13.5 of 48.0 (28.1%)
      After paying for extra corners: 10.5 (21.9%)

      """
    expect run_command("art --budget 9 --corner-cost 1") == CommandResult { stdout }
  })
}

test "a tight budget or a costly corner leaves the plain rectangle" with scenarios {
  options = each("-b 4 -c 1", "-b 9 -c 5")
  with_tool(() => {
    stdout = `{"sprites":[{"name":"flag","width":4,"height":4,"appearances":3,`
      + `"is_plain_rectangle":true,"area":16.0,"saved":0.0,"outline":[[0,0],[4,0],[4,4],[0,4]]}],`
    expect run_command("art --json {options}").stdout.starts_with(stdout)
  })
}

test "a corner that two sprites tie for goes to the one that's listed later" with scenarios {
  with_tool(() => {
    write_sprites(["first", "later"].map(name => Listing { name, appearances: 2, frames: [ramp] }))
    stdout = """
      sprite  size  appearances  corners  saved         outline
      first    4x4            2        4    0.0   0.0%  0,0 4,0 4,4 0,4 (plain rectangle)
      later    4x4            2        5    4.5  28.1%  0,0 4,0 4,1 1,4 0,4

      Corners used: 9 of 9
      Pixels saved over all appearances: 9.0 of 64.0 (14.1%)
      After paying for extra corners: 7.0 (10.9%)

      """
    expect run_command("art --budget 9 --corner-cost 1") == CommandResult { stdout }
  })
}

test "a triangle frees a corner for another sprite, and earns no refund" with scenarios {
  with_tool(() => {
    write_sprites([
      Listing { name: "chip", appearances: 1, frames: ["##.\n#..\n...\n"] },
      Listing { name: "ramp", appearances: 10, frames: [ramp] },
    ])

    stdout = `{"sprites":[{"name":"chip","width":3,"height":3,"appearances":1,`
      + `"is_plain_rectangle":false,"area":4.5,"saved":4.5,"outline":[[0,0],[3,0],[0,3]]},`
      + `{"name":"ramp","width":4,"height":4,"appearances":10,"is_plain_rectangle":false,`
      + `"area":11.5,"saved":4.5,"outline":[[0,0],[4,0],[4,1],[1,4],[0,4]]}],`
      + `"total":{"budget":8,"corners":8,"plain_area":169.0,"saved":49.5,"net_saved":39.5}}`
      + "\n"
    expect run_command("art --budget 8 --corner-cost 1 --json") == CommandResult { stdout }
  })
}

test "an empty list needs no corners" with scenarios {
  with_tool(() => {
    stdout = `{"sprites":[],`
      + `"total":{"budget":0,"corners":0,"plain_area":0.0,"saved":0.0,"net_saved":0.0}}`
      + "\n"
    expect run_on([], "--budget 0 --corner-cost 0 --json") == CommandResult { stdout }
  })
}

test "the corners in each row of the table keep the spec's rules for that row's name" (
  artworks: [Artwork; 3],
  spare: Few,
  corner_cost: Few,
) with scenarios {
  with_tool(() => {
    names = ["wolf", "ant", "moth"]
    write_sprites(List.filled_by(names.size, i => artworks[i].listed_as(names[i])))
    ended = run_command("art -b {12 + spare} -c {corner_cost}")
    expect ended.exit_code == 0

    var used = 0
    for i, artwork in artworks {
      Artwork { width, height, frames, .. } = artwork
      row = ended.stdout.lines()[i + 1]
      corners = printed_corners(row)
      expect row.starts_with("{names[i]} ")
      expect not crosses_itself(corners)
      expect corners.all(corner => 0 <= corner.x <= width and 0 <= corner.y <= height)
      for pixels in frames {
        expect pixels.all(pixel => holds_pixel(corners, pixel.x % width, pixel.y % height))
      }

      saved = 2 * width * height - shoelace(corners)
      expect saved >= 2 * corner_cost * max(corners.size - 4, 0)
      expect row.words().get(4) == "{saved / 2}.{saved % 2 * 5}"
      expect row.ends_with("(plain rectangle)") == (saved == 0)
      used += corners.size
    }

    expect used <= 12 + spare and ended.stdout.contains("Corners used: {used} of {12 + spare}\n")
  })
}
