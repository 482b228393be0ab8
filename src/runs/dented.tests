// The outlines and triangles that the command gives to known shapes, with --dents.
import server/scenarios { CommandResult }
import ../helpers { drawing_of, mask_where }
import ../main { expect_outlines, run_on, with_tool }

const arrow = """
  ............
  ............
  ............
  ..#......#..
  ...#....#...
  ...##..##...
  ....####....
  ....####....
  .....##.....
  .....##.....
  ............
  ............
  """

// An L along the left and the bottom, two pixels thick.
fn pipe(width: Size, height: Size) -> Text {
  drawing_of(mask_where(width, height, (x, y) => x < 2 or y >= height - 2))
}

test "with dents, a rectangle gets a fan, and a ring's middle stays inside" with scenarios {
  hoop = "........\n.######.\n.#....#.\n.#....#.\n.######.\n........\n"
  with_tool(() => {
    stdout = `{"sprites":[{"name":"0","width":8,"height":6,"appearances":1,`
      + `"is_plain_rectangle":false,"area":24.0,"saved":24.0,"outline":[[1,1],[7,1],[7,5],[1,5]],`
      + `"triangles":[[0,1,2],[0,2,3]]},{"name":"1","width":3,"height":2,"appearances":1,`
      + `"is_plain_rectangle":true,"area":6.0,"saved":0.0,"outline":[[0,0],[3,0],[3,2],[0,2]],`
      + `"triangles":[[0,1,2],[0,2,3]]}],`
      + `"total":{"budget":24,"corners":8,"plain_area":54.0,"saved":24.0,"net_saved":24.0}}`
      + "\n"
    expect run_on([(1, [hoop]), (1, ["...\n..."])], "-b 24 -c 0 --dents --json")
      == CommandResult { stdout }
  })
}

test "an inward corner counts and costs like any other" with scenarios {
  with_tool(() => {
    stdout = """
      sprite  size  appearances  corners  saved         outline
      0        8x7            3        6   30.0  53.6%  0,0 2,0 2,5 8,5 8,7 0,7

      Corners used: 6 of 6
      Pixels saved over all appearances: 90.0 of 168.0 (53.6%)
      After paying for extra corners: 66.0 (39.3%)

      """
    expect run_on([(3, [pipe(8, 7)])], "-b 6 -c 4 --dents") == CommandResult { stdout }
  })
}

test "a dent that just breaks even loses to the rectangle" with scenarios {
  with_tool(() => {
    ended = run_on([(5, ["##..##\n##..##\n######\n######\n"])], "-b 12 -c 1 --dents --json")
    expect ended.stdout.contains(
      `"outline":[[0,0],[6,0],[6,4],[0,4]],"triangles":[[0,1,2],[0,2,3]]}`
    )
  })
}

test "a dented outline holds every frame of a turning blade" with scenarios {
  flat = "........\n".repeat(3) + "########\n".repeat(2) + "........\n".repeat(3)
  with_tool(() => {
    ended = run_on([(1, [flat, "...##...\n".repeat(8)])], "-b 20 -c 0 --dents")
    expect_outlines(ended, ["3,0 5,0 5,3 8,3 8,5 5,5 5,8 3,8 3,5 0,5 0,3 3,3"])
  })
}

test "a drawing with CR LF and an image of 16 bits merge into one dented outline" with scenarios {
  upright = "##......\r\n".repeat(7)
  level =
    "P2\n8 7\n65535\n" + "0 0 0 0 0 0 0 0\n".repeat(5) + "1 1 1 1 1 1 1 1\n65535 256 1 1 1 1 1 1\n"
  with_tool(() => {
    stdout = `{"sprites":[{"name":"0","width":8,"height":7,"appearances":2,`
      + `"is_plain_rectangle":false,"area":26.0,"saved":30.0,`
      + `"outline":[[0,0],[2,0],[2,5],[8,5],[8,7],[0,7]],`
      + `"triangles":[[0,1,2],[0,2,5],[2,3,4],[2,4,5]]}],`
      + `"total":{"budget":6,"corners":6,"plain_area":112.0,"saved":60.0,"net_saved":44.0}}`
      + "\n"
    expect run_on([(2, [upright, level])], "-b 6 -c 4 --dents --json") == CommandResult { stdout }
  })
}

test "the corner for a dent goes to the sprite that gains the most from it" with scenarios {
  with_tool(() => {
    ended = run_on([(10, [pipe(7, 6)]), (1, [pipe(8, 7)])], "-b 11 -c 0 --dents")
    expect_outlines(ended, ["0,0 2,0 2,4 7,4 7,6 0,6", "0,0 2,0 8,5 8,7 0,7"])
  })
}

test "an arrow gets its smallest outline of four corners, and its two triangles" with scenarios {
  with_tool(() => {
    stdout = `{"sprites":[{"name":"0","width":12,"height":12,"appearances":2,`
      + `"is_plain_rectangle":false,"area":36.0,"saved":108.0,`
      + `"outline":[[0,0],[6,6],[12,0],[6,12]],"triangles":[[0,1,3],[1,2,3]]}],`
      + `"total":{"budget":4,"corners":4,"plain_area":288.0,"saved":216.0,"net_saved":216.0}}`
      + "\n"
    expect run_on([(2, [arrow])], "-b 4 -c 4 --dents --json") == CommandResult { stdout }
  })
}

test "a gap of two pixels opens the hollow of a long rail" with scenarios {
  rail = mask_where(600, 12, (x, y) => {
    is_hollow = 3 <= x < 597 and 3 <= y < 9
    is_gap = 301 <= x < 303 and y < 3
    is_notch = y == 11 and 20 <= x <= 70 and x % 10 == 0
    not (is_hollow or is_gap or is_notch)
  })

  with_tool(() => {
    ended = run_on([(1, [drawing_of(rail)])], "-b 12 -c 0 --dents")
    expect_outlines(ended, ["0,0 301,0 301,3 3,3 3,9 597,9 597,3 303,3 303,0 600,0 600,12 0,12"])
  })
}

test "pieces that meet at a point get a neck that doesn't" with scenarios {
  steps = "###....\n".repeat(2) + "...####\n".repeat(3)
  with_tool(() => {
    expect_outlines(run_on([(1, [steps])], "-b 6 -c 0 --dents"), ["0,0 7,0 7,5 3,5 3,2 0,2"])
  })
}
