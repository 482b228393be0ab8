// The margins that --padding leaves.
import server/scenarios { CommandResult, run_command }
import ../helpers { Pixel, Pixels }
import ../main { Artwork, Few, dot, expect_outlines, run_on, with_tool, write_sprites }

// Draws a square around each pixel, as far as the sprite has room.
fn thickened(artwork: Artwork, margin: Int) -> Artwork {
  Artwork { width, height, .. } = artwork
  var frames = List<Pixels>()
  for pixels in artwork.frames {
    var squares = List<Pixel>()
    for pixel in pixels {
      (u, v) = (pixel.x % width, pixel.y % height)
      for y in max(v - margin, 0)..min(v + margin + 1, height) {
        for x in max(u - margin, 0)..min(u + margin + 1, width) { squares.push(Pixel { x, y }) }
      }
    }

    frames.push(squares)
  }

  Artwork { ..artwork, frames }
}

test "a padded pixel is wrapped as a square" with scenarios {
  with_tool(() => {
    stdout = """
      sprite  size  appearances  corners  saved         outline
      0        9x9            1        4   56.0  69.1%  2,2 7,2 7,7 2,7

      Corners used: 4 of 4
      Pixels saved over all appearances: 56.0 of 81.0 (69.1%)
      After paying for extra corners: 56.0 (69.1%)

      """
    expect run_on([(1, [dot(9, 4, 4)])], "-b 4 -c 0 --padding 2") == CommandResult { stdout }
  })
}

test "a padding of 0 is the same as none" with scenarios {
  option = each("", "--padding 0")
  with_tool(() => {
    stdout = `{"sprites":[{"name":"0","width":9,"height":9,"appearances":1,`
      + `"is_plain_rectangle":false,"area":1.0,"saved":80.0,"outline":[[4,4],[5,4],[5,5],[4,5]]}],`
      + `"total":{"budget":4,"corners":4,"plain_area":81.0,"saved":80.0,"net_saved":80.0}}`
      + "\n"
    expect run_on([(1, [dot(9, 4, 4)])], "-b 4 -c 0 --json {option}") == CommandResult { stdout }
  })
}

test "every frame gets its margin" with scenarios {
  with_tool(() => {
    stdout = `{"sprites":[{"name":"0","width":9,"height":9,"appearances":3,`
      + `"is_plain_rectangle":false,"area":33.0,"saved":48.0,`
      + `"outline":[[1,1],[4,1],[8,5],[8,8],[5,8],[1,4]]}],`
      + `"total":{"budget":8,"corners":6,"plain_area":243.0,"saved":144.0,"net_saved":144.0}}`
      + "\n"
    expect run_on([(3, [dot(9, 2, 2), dot(9, 6, 6)])], "-b 8 -c 0 --padding 1 --json")
      == CommandResult { stdout }
  })
}

test "a dent follows the margin's edge" with scenarios {
  blank = "...........\n".repeat(2)
  bend = blank + "..#........\n".repeat(5) + "..#######..\n" + blank
  with_tool(() => {
    stdout = """
      sprite   size  appearances  corners  saved         outline
      0       11x10            2        6   68.0  61.8%  1,1 4,1 4,6 10,6 10,9 1,9

      Corners used: 6 of 6
      Pixels saved over all appearances: 136.0 of 220.0 (61.8%)
      After paying for extra corners: 132.0 (60.0%)

      """
    expect run_on([(2, [bend])], "-b 6 -c 1 --padding 1 --dents") == CommandResult { stdout }
  })
}

test "margins that meet close a gap" with scenarios {
  blank = "........\n".repeat(2)
  cup = blank + "..#..#..\n".repeat(4) + "..####..\n" + blank
  with_tool(() => {
    stdout = `{"sprites":[{"name":"0","width":8,"height":9,"appearances":1,`
      + `"is_plain_rectangle":false,"area":42.0,"saved":30.0,`
      + `"outline":[[1,1],[7,1],[7,8],[1,8]],"triangles":[[0,1,2],[0,2,3]]}],`
      + `"total":{"budget":12,"corners":4,"plain_area":72.0,"saved":30.0,"net_saved":30.0}}`
      + "\n"
    expect run_on([(1, [cup])], "-b 12 -c 0 --padding 1 --dents --json") == CommandResult { stdout }
  })
}

test "margins that meet join two pieces" with scenarios {
  blank = ".......\n".repeat(2)
  pair = blank + "..#....\n.......\n....#..\n" + blank
  with_tool(() => {
    stdout = """
      sprite  size  appearances  corners  saved         outline
      0        7x7            1        8   32.0  65.3%  1,1 4,1 4,3 6,3 6,6 3,6 3,4 1,4

      Corners used: 8 of 12
      Pixels saved over all appearances: 32.0 of 49.0 (65.3%)
      After paying for extra corners: 32.0 (65.3%)

      """
    expect run_on([(1, [pair])], "-b 12 -c 0 --padding 1 --dents") == CommandResult { stdout }
  })
}

test "a blank sprite has no margin, and keeps its rectangle" with scenarios {
  blank = "............\n"
  bar = blank.repeat(4) + "....####....\n" + blank.repeat(5)
  with_tool(() => {
    stdout = """
      sprite   size  appearances  corners  saved         outline
      0         4x3            5        4    0.0   0.0%  0,0 4,0 4,3 0,3 (plain rectangle)
      1       12x10            2        4   50.0  41.7%  1,1 11,1 11,8 1,8

      Corners used: 8 of 8
      Pixels saved over all appearances: 100.0 of 300.0 (33.3%)
      After paying for extra corners: 100.0 (33.3%)

      """
    expect run_on([(5, ["....\n".repeat(3)]), (2, [bar])], "-b 8 -c 4 --padding 3")
      == CommandResult { stdout }
  })
}

test "a margin that the border cuts short is whole on its other sides" with scenarios {
  with_tool(() => {
    stdout = `{"sprites":[{"name":"0","width":9,"height":9,"appearances":1,`
      + `"is_plain_rectangle":false,"area":15.0,"saved":66.0,"outline":[[0,2],[3,2],[3,7],[0,7]]}],`
      + `"total":{"budget":4,"corners":4,"plain_area":81.0,"saved":66.0,"net_saved":66.0}}`
      + "\n"
    expect run_on([(1, [dot(9, 0, 4)])], "-b 4 -c 0 --padding 2 --json") == CommandResult { stdout }
  })
}

test "a margin never takes an outline out of its rectangle" with scenarios {
  options = each("-b 8 -c 0", "-b 8 -c 0 --dents")
  with_tool(() => {
    sprites: List<(Int, List<Text>)> = [(1, [dot(9, 1, 8)])]
    expect_outlines(run_on(sprites, "{options} --padding 2"), ["0,6 4,6 4,9 0,9"])
    expect_outlines(run_on(sprites, "{options} --padding {Int.max_value()}"), ["0,0 9,0 9,9 0,9"])
  })
}

test "padding gives the same report as thickening every mask by hand" (
  artwork: Artwork,
  padding: Few,
  spare: Few,
  corner_cost: Few,
  allows_dents: Bool,
) with scenarios {
  command = "art -b {3 + spare} -c {corner_cost} --json {if allows_dents { "--dents" } else { "" }}"
  with_tool(() => {
    write_sprites([artwork.listed_as("wolf")])
    padded = run_command("{command} --padding {padding}")
    write_sprites([thickened(artwork, padding).listed_as("wolf")])
    expect padded == run_command(command)
    expect padded.exit_code == 0 or spare == 0
  })
}
