test "a drawing is read row by row, whatever ends its lines" {
  mask = parse(each("#..\n.##", "#..\n.##\n\n", "\u{feff}#..\r\n.##\r\n"))
  expect mask == Mask { width: 3, rows: [[true, false, false], [false, true, true]] }
}

test "the faintest pixel of a PGM image is visible" {
  expect parse("P2 # alpha\n3 2\n255\n1 0 0\n0 255 9 # end\n") == parse("#..\n.##")
  expect parse(concat(["P5 3 1 255\n", [1, 0, 255]])) == parse("#.#")
  expect parse(concat(["P5 3 1 65535# deep\n", [0, 1, 0, 0, 1, 0]])) == parse("#.#")
}

test "a raw sample may look like a blank or a comment" {
  expect parse("P5 3 1 255\n\n# ") == parse("###")
}

test "a damaged mask is refused" {
  expect parse(each("", "\n", "P2 0 4 255\n")) fails :no_pixels
  expect parse("##\n#x") fails :bad_character(2)
  expect parse(each("##\n#", "##\n\n##", "\n##")) fails :uneven_row(2)
  expect parse(each("P2", "P2 1 -1 9 0", "P2 1 1 0 0", "P5 1 1 65536 ab")) fails :bad_header
  expect parse(each("P2 1 1 9 10", "P2 1 1 9 x", "P5 1 1 9 x")) fails :bad_sample
  expect parse(each("P2 2 1 9 1", "P5 9999999999999 9999999999999 255 x")) fails :cut_short
  expect parse(each("P2 1 1 9 0 P2 1 1 9 1", "P5 1 1 255\r\n ")) fails :extra_data
}

test "every format gives the same mask" (alpha: [[u8; 4]; 3]) {
  expected = Mask { width: 4, rows: alpha.map(row => row.map(value => value > 0)) }
  var drawing = "", plain = "P2 4 3 255\n", raw = copy "P5 4 3 255\n".bytes
  for row in alpha {
    for value in row {
      drawing.push(if value == 0 { '.' } else { '#' })
      plain.add("{value} ")
      raw.push(value)
    }

    drawing.push('\n')
  }

  expect parse(drawing) == expected
  expect parse(plain) == expected
  expect parse(raw) == expected
}
