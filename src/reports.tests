import ./helpers { drawn }

fn ramp_and_crate(ramps: Size, crates: Size) -> List<Sprite> {
  [
    Sprite { name: "ramp", appearances: ramps, silhouette: drawn("#### ###. ##.. #...") },
    Sprite { name: "crate", appearances: crates, silhouette: drawn("### ###") },
  ]
}

fn report_on(sprites: [Sprite]) -> Report {
  terms = Terms { budget: 10, corner_cost: 2 }
  Report(sprites, plans.choose_outlines(sprites, terms), terms)
}

test "the table has each outline, and totals that count appearances" {
  expect report_on(ramp_and_crate(3, 2)).as_table() == """
    sprite  size  appearances  corners  saved         outline
    ramp     4x4            3        5    4.5  28.1%  0,0 4,0 4,1 1,4 0,4
    crate    3x2            2        4    0.0   0.0%  0,0 3,0 3,2 0,2 (plain rectangle)

    Corners used: 9 of 10
    Pixels saved over all appearances: 13.5 of 60.0 (22.5%)
    After paying for extra corners: 7.5 (12.5%)

    """
}

test "the JSON has the same facts" {
  expect report_on(ramp_and_crate(3, 2)[..1]).as_json()
    == `{"sprites":[{"name":"ramp","width":4,"height":4,"appearances":3,`
      + `"is_plain_rectangle":false,"area":11.5,"saved":4.5,`
      + `"outline":[[0,0],[4,0],[4,1],[1,4],[0,4]]}],`
      + `"total":{"budget":10,"corners":5,"plain_area":48.0,"saved":13.5,"net_saved":7.5}}`
      + "\n"
}

test "an outline that saves just half a pixel isn't marked as the plain rectangle" {
  sprites = [Sprite { name: "chip", appearances: 1, silhouette: drawn("## #.") }]
  terms = Terms { budget: 5, corner_cost: 0 }
  entry = Report(sprites, plans.choose_outlines(sprites, terms), terms).sprites[0]
  expect entry.saved == pixels(1) and not entry.is_plain_rectangle
}

test "nothing is saved if nothing appears" {
  expect report_on(ramp_and_crate(0, 0)).as_table().contains("0.0 of 0.0 (0.0%)")
}

test "the largest total that can be counted is reported exactly" {
  most = Int.max_value() / 160
  expect can_count(ramp_and_crate(most, 0)) and not can_count(ramp_and_crate(most + 1, 0))
  expect report_on(ramp_and_crate(most, 0)).as_table().contains("of {most * 16}.0 (28.1%)")
}
