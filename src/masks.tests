test "a drawing is read row by row, whatever ends its lines" {
  mask = parse(each("#..\n.##", "#..\n.##\n\n", "\u{feff}#..\r\n.##\r\n"))
  expect mask == Mask { width: 3, rows: [[true, false, false], [false, true, true]] }
}

test "the faintest pixel of a PGM image is visible" {
  expect parse("P2 # alpha\n3 2\n255\n1 0 0\n0 255 9 # end\n") == parse("#..\n.##")
  expect parse(concat(["P5 3 1 255\n", [1, 0, 255]])) == parse("#.#")
  expect parse(concat(["P5 3 1 65535# deep\n", [0, 1, 0, 0, 1, 0]])) == parse("#.#")
}

test "any blanks or comments may come between the words of a PGM image" {
  gap = each("\t", "\r", "\r\n", "\u{c}", " \n ", "#7\n", " # 7 7\r", "#\r\n# 7\n\n")
  expect parse("P2 2 2 9 0 1 9 0 ".replace(" ", gap)) == parse(".#\n#.")
  expect parse(concat(["P5 2 2 9".replace(" ", gap), "\n", [0, 1, 9, 0]])) == parse(".#\n#.")
}

test "a raw sample may look like a blank or a comment" {
  expect parse("P5 3 1 255\n\n# ") == parse("###")
}

test "a damaged mask is refused" {
  expect parse(each("", "\n", "P2 0 4 255\n")) fails :no_pixels
  expect parse(each("##\n#x", "\nP2 1 1 1 1")) fails :bad_character(2)
  expect parse(each("##\n#", "##\n\n##")) fails :uneven_row(2)
  expect parse("\n##") fails :empty_first_line
  expect parse(
    each("P2", "P2 1 1 x 0", "P2 1 -1 9 0", "P2 1 1 0 0", "P5 1 1 65536 ab")
  ) fails :bad_header
  expect parse(each("P2 1 1 9 10", "P2 1 1 9 x", "P5 1 1 9 x")) fails :bad_sample
  expect parse(concat(["P5 1 1 256 ", [1, 1]])) fails :bad_sample
  expect parse(each("P2 2 1 9 1", "P5 9999999999999 9999999999999 255 x")) fails :cut_short
  expect parse(each("P2 1 1 9 0 P2 1 1 9 1", "P5 1 1 255\r\n ")) fails :extra_data
}

test "an empty line before or among a drawing's rows is the line that's blamed" {
  var lines: List<Text> = ["#.", ".#", "##"]
  at = each(0..3)
  for _ in 0..each(1, 2) { lines.insert(at, each("", " \t", "\r")) }
  var message = ""
  _ = parse(concat([each("", "\u{feff}"), lines.join("\n")])) catch e { message = "{e}" }
  expect message
    == if at == 0 { "line 1 is empty" } else { "line {at + 1} isn't as long as line 1" }
}

test "only white space or a comment parts the words of a PGM header" {
  words = [each("P2", "P5"), "1", "1", "255"]
  at = each(1..4)
  (before, after) = (words[..at].join(" "), words[at..].join(" "))
  expect parse("{before}{after} 1") fails _
  for byte in 0..256 {
    image = concat([before, [u8(byte)], "{after} 1"])
    if " \t\n\r\u{c}".bytes.has(u8(byte)) {
      expect parse(image) == parse("#")
    } else {
      expect parse(image) fails _
    }
  }
}

type Side = Int where 1 <= it <= 5
type Maximum = Int where 1 <= it <= 65535

test "every format gives the same mask" (
  alpha: [[u16; 5]; 5],
  width: Side,
  height: Side,
  any_maximum: Maximum,
) {
  maximum = each(any_maximum, 1, 255, 256, 65535)
  samples = alpha[..height].map(row => row[..width].map(value => min(Int(value), maximum)))
  expected = Mask { width, rows: samples.map(row => row.map(value => value > 0)) }
  header = "{width} {height} {maximum}\n"
  var drawing = "", plain = "P2 {header}", raw = concat(["P5 ", header])
  for row in samples {
    for value in row {
      drawing.push(if value == 0 { '.' } else { '#' })
      plain.add("{value} ")
      if maximum <= 255 { raw.push(u8(value)) } else { raw.put_be16(u16(value)) }
    }

    drawing.push('\n')
  }

  expect parse(drawing) == expected
  expect parse(plain) == expected
  expect parse(raw) == expected
}

test "merged masks show the pixels of both, and keep the gaps between them" {
  expect parse("#..\n#..").merged_with(parse("#.#\n...")) == parse("#.#\n#..")
}
