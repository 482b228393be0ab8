// The outlines that the command gives to known shapes, without --dents.
import server/scenarios { run_command, write_file }
import ../helpers { drawing_of, mask_where, oriented }
import ../main { expect_outlines, printed_corners, refusal, run_on, with_tool }
import ../masks { Mask }
import ../polygons { shoelace }
import ../shapes { stick_between }

const coin = """
  ....#####....
  ..#########..
  ..#########..
  .###########.
  #############
  #############
  #############
  #############
  #############
  #############
  .###########.
  ..#########..
  ..#########..
  ....#####....
  """

const coin_octagon = "3,0 10,0 13,3 13,11 10,14 3,14 0,11 0,3"

const heap = """
  ............
  ............
  ............
  ............
  ............
  ............
  ##..........
  ####........
  ######......
  #######.....
  ..#######...
  ....#######.
  """

const wand = """
  ....................
  ................##..
  ...............###..
  ..............###...
  .............###....
  ............####....
  ...........####.....
  ..........####......
  .........####.......
  ........####........
  .......####.........
  ......####..........
  .....####...........
  ....####............
  ...####.............
  ..####..............
  .####...............
  .###................
  ....................
  ....................
  """

const club = """
  ##..........
  ###.........
  .###........
  ..###.......
  ...###......
  ...####.....
  ....####....
  .....###....
  ......###...
  .......###..
  ........###.
  .........#..
  """

const baton = """
  .###.....................
  ######...................
  #######..................
  ########.................
  .########................
  ..########...............
  ...########..............
  ....########.............
  .....########............
  ......########...........
  .......#########.........
  ........#########........
  .........#########.......
  ...........########......
  ............########.....
  .............########....
  ..............########...
  ...............########..
  ................########.
  .................########
  ..................#######
  ...................######
  .....................###.
  """

// A diagonal blade, which reaches `spread` pixels to each side of its middle.
fn sword(size: Size, margin: Size, spread: Size) -> Text {
  drawing_of(mask_where(size, size, (x, y) => {
    min(x, y) >= margin and max(x, y) < size - margin and (x - y).abs() <= spread
  }))
}

table Stick | best: Str {
  pole      | "63,68 128,120 124,128 58,81"
  baton     | "17,22 28,22 48,42 45,48"
  peg       | "21,14 26,21 4,32 0,28"
}

fn Stick.mask(self) -> Mask {
  match self {
    :pole => stick_between(128, (122, 121), (64, 76), 4.0)
    :baton => mask_where(48, 48, (x, y) => baton.lines().get(y - 22)?.get(x - 22) == '#')
    :peg => stick_between(32, (4, 28), (20, 18), 2.3)
  }
}

test "a blank sprite keeps its plain rectangle" with scenarios {
  with_tool(() => {
    for file in ["a.txt", "b.pgm", "c.pgm"] { write_file("art/{file}", "...\n...") }
    expect run_command("art -b 9 -c 0").stdout.contains("  0,0 3,0 3,2 0,2 (plain rectangle)\n")
  })
}

test "a small coin gets its smallest octagon" with scenarios {
  with_tool(() => expect_outlines(run_on([(1, [coin])], "-b 8 -c 0"), [coin_octagon]))
}

test "three corners are enough for a heap or a lone pixel, but not for a crate" with scenarios {
  with_tool(() => {
    expect_outlines(run_on([(1, [heap])], "-b 3 -c 4"), ["0,0 12,12 0,12"])
    expect run_on([(1, ["...\n.#.\n..."])], "-b 3 -c 0").exit_code == 0
    expect run_on([(1, ["####\n".repeat(4)])], "-b 3 -c 0")
      == refusal(1, "the budget is too small: the simplest outlines found need 4 corners")
  })
}

test "a diagonal sprite gets its smallest outline of four or five corners" with scenarios {
  blank = ".........\n"
  spark: List<Text> = ["{blank}........#\n{blank.repeat(8)}", "{blank.repeat(8)}..#......\n{blank}"]
  with_tool(() => {
    expect_outlines(run_on([(1, [sword(128, 3, 5)])], "-b 4 -c 0"), ["6,0 128,122 122,128 0,6"])
    expect_outlines(run_on([(1, [sword(32, 2, 3)])], "-b 4 -c 4"), ["4,0 32,28 28,32 0,4"])
    expect_outlines(run_on([(1, spark)], "-b 4 -c 0"), ["9,0 9,2 3,9 0,9"])
    expect_outlines(run_on([(3, [wand])], "-b 4 -c 4"), ["17,0 20,2 2,20 0,17"])
    expect_outlines(run_on([(1, [club])], "-b 5 -c 1"), ["0,0 6,0 12,12 9,12 0,3"])
  })
}

test "a thick stick gets its smallest outline of four corners, in every orientation"
    with scenarios {
  (stick, orientation) = (each(Stick.all), each(0..8))
  mask = oriented(stick.mask(), orientation)
  with_tool(() => {
    ended = run_on([(1, [drawing_of(mask)])], "-b 4 -c 0")
    if orientation == 0 { expect_outlines(ended, [stick.best]) }
    expect shoelace(printed_corners(ended.stdout.lines()[1]))
      == shoelace(printed_corners(stick.best))
  })
}

test "a sword makes do with four corners, and leaves a coin eight" with scenarios {
  with_tool(() => {
    ended = run_on([(1, [sword(20, 2, 3)]), (40, [coin])], "-b 12 -c 4")
    expect_outlines(ended, ["4,0 20,16 16,20 0,4", coin_octagon])
    expect ended.stdout.contains("992.0 of 7680.0") and ended.stdout.contains("corners: 352.0")
  })
}

test "a spare sprite that never appears takes a triangle that's larger than its box"
    with scenarios {
  spare = "##.....\n".repeat(2) + ".......\n".repeat(5)
  with_tool(() => expect_outlines(run_on([(0, [spare])], "-b 8 -c 0"), ["0,0 4,0 0,4"]))
}
