// Reads the mask of one frame, from a drawing in text or from a PGM image of its alpha channel.

// A pixel is true if it's visible.
pub data Mask { width: Size, rows: List<List<Bool>> }
  where width >= 1 and rows.size >= 1 and every row in rows { row.size == width }

// It's the frame's size, and shows every pixel that the frame does.
pub spec fn Mask.covers(self, frame: Mask) -> Bool {
  @width == frame.width and @rows.size == frame.rows.size and every y, row in frame.rows {
    every x, is_visible in row {
      if is_visible { @rows[y][x] }
    }
  }
}

// Shows each pixel that either mask does.
pub fn Mask.merged_with(self, frame: Mask) -> Mask {
  require frame.width == @width and frame.rows.size == @rows.size
  claim result.covers(frame)
  claim every earlier: Mask {
    if @covers(earlier) { result.covers(earlier) }
  }

  rows = List.filled_by(@rows.size, y => merged_row(@rows[y], frame.rows[y]))
  Mask { width: @width, rows }
}

fn merged_row(row: [Bool], other: [Bool]) -> List<Bool> {
  require other.size == row.size
  claim result.size == row.size
    and every x, is_visible in result { is_visible == (row[x] or other[x]) }

  List.filled_by(row.size, x => row[x] or other[x])
}

pub type MaskError =
  | no_pixels
  | empty_first_line
  | bad_character(line: Int)
  | uneven_row(line: Int)
  | bad_header
  | bad_sample
  | cut_short
  | extra_data

pub MaskError is Shown {
  fn text(self) -> LogLine {
    match self {
      :no_pixels => "the mask has no pixels"
      :empty_first_line => "line 1 is empty"
      :bad_character(line) => "line {line}: expected a PGM image, or rows of # and ."
      :uneven_row(line) => "line {line} isn't as long as line 1"
      :bad_header => "the PGM header needs a width, a height and a maximum from 1 to 65535"
      :bad_sample => "a pixel isn't a number from 0 to the header's maximum"
      :cut_short => "the image has fewer pixels than its header says"
      :extra_data => "there's more after the last pixel, and a file holds just one frame"
    }
  }
}

// The mask has the drawing's size, and a pixel is visible just where its line has a #.
spec fn is_drawn_by(mask: Mask, drawing: [u8]) -> Bool {
  lines = drawing.parts('\n')
  mask.rows.size == lines.size and every y, line in lines { is_row_drawn_by(mask.rows[y], line) }
}

spec fn is_row_drawn_by(row: [Bool], line: [u8]) -> Bool {
  row.size == line.trim_end().size
    and every x, byte in line { (byte == '#') == (x < row.size and row[x]) }
}

// The file ends with a sample of `depth` bytes for each pixel, which is visible unless they're 0.
spec fn is_sampled_by(mask: Mask, file: [u8], depth: Int) -> Bool {
  start = file.size - mask.rows.size * mask.width * depth
  start >= 0 and every y, row in mask.rows {
    is_row_sampled_by(row, file, start + y * mask.width * depth, depth)
  }
}

spec fn is_row_sampled_by(row: [Bool], file: [u8], start: Int, depth: Int) -> Bool {
  every x, is_visible in row { is_visible == is_opaque_at(file, start + x * depth, depth) }
}

spec fn is_opaque_at(file: [u8], at: Int, depth: Int) -> Bool {
  file.get(at) != 0 or file.get(at + depth - 1) != 0
}

pub fn parse(bytes: [u8]) -> Mask {
  claim if succeeds and not bytes.starts_with("P2") and not bytes.starts_with("P5") {
    is_drawn_by(result, (bytes.strip_prefix("\u{feff}") else bytes).trim_end())
  }

  claim if succeeds and bytes.starts_with("P5") {
    is_sampled_by(result, bytes[2..], 1) or is_sampled_by(result, bytes[2..], 2)
  }

  if bytes.strip_prefix("P2") is some(rest) { return parse_pgm(rest, :plain) }
  if bytes.strip_prefix("P5") is some(rest) { return parse_pgm(rest, :raw) }
  parse_drawing(bytes)
}

fn parse_drawing(bytes: [u8]) -> Mask {
  claim if succeeds {
    is_drawn_by(result, (bytes.strip_prefix("\u{feff}") else bytes).trim_end())
  }

  drawing = (bytes.strip_prefix("\u{feff}") else bytes).trim_end()
  if drawing.is_empty() { fail MaskError.no_pixels }
  if drawing.cut('\n').0.trim_end().is_empty() and drawing.any(is_pixel) {
    fail MaskError.empty_first_line
  }

  var rows = List<List<Bool>>()
  for line in drawing.split('\n') {
    invariant rows.size <= drawing.parts('\n').size
      and _rest.remaining() == drawing.parts('\n')[rows.size..]
    invariant every y, done in rows { is_row_drawn_by(done, drawing.parts('\n')[y]) }

    row = line.trim_end()
    line_number = rows.size + 1
    if not row.all(is_pixel) { fail MaskError.bad_character(line_number) }
    if rows.size > 0 and row.size != rows[0].size { fail MaskError.uneven_row(line_number) }
    rows.push(row.map(byte => byte == '#'))
  }

  Mask { width: rows[0].size, rows }
}

fn is_pixel(byte: u8) -> Bool { byte is '#' | '.' }

type Encoding = plain | raw

// Any alpha above zero is visible, however faint.
fn parse_pgm(after_magic: [u8], encoding: Encoding) -> Mask {
  claim if succeeds and encoding == :raw {
    is_sampled_by(result, after_magic, 1) or is_sampled_by(result, after_magic, 2)
  }

  if after_magic.first() is some(next) and not ends_word(next) { fail MaskError.bad_header }

  var reader = PgmReader { rest: after_magic }
  width = reader.word().parse_digits(10) else fail MaskError.bad_header
  height = reader.word().parse_digits(10) else fail MaskError.bad_header
  maximum = reader.word().parse_digits(10) else fail MaskError.bad_header
  if not (1 <= maximum <= 65535) { fail MaskError.bad_header }
  if width == 0 or height == 0 { fail MaskError.no_pixels }

  // Exactly one blank ends the header, since a raw sample may look like another.
  reader.skip_comment()
  _ = reader.byte()

  // The rows grow as samples are read, so a header can't ask for more memory than its file fills.
  spec start = after_magic.size - reader.rest.size
  spec depth = sample_size(maximum)
  prove start >= 0 and reader.rest == after_magic[start..]
  var rows = List<List<Bool>>()
  for y in 0..height {
    invariant rows.size == y and every done in rows { done.size == width }
    invariant if encoding == :raw { reader.is_at(after_magic, start + y * width * depth) }
    invariant if encoding == :raw {
      every i, done in rows {
        is_row_sampled_by(done, after_magic, start + i * width * depth, depth)
      }
    }

    rows.push(reader.row(encoding, maximum, width))
  }

  if not reader.is_finished(encoding) { fail MaskError.extra_data }
  Mask { width: rows[0].size, rows }
}

fn ends_word(byte: u8) -> Bool { byte.is_space() or byte == '#' }

type PgmReader { rest: [u8] }

spec fn PgmReader.is_at(self, file: [u8], at: Int) -> Bool {
  0 <= at <= file.size and @rest == file[at..]
}

spec fn sample_size(maximum: Int) -> Int {
  if maximum < 256 { 1 } else { 2 }
}

fn PgmReader.row(edit self, encoding: Encoding, maximum: Int, width: Int) -> List<Bool> {
  require width >= 0
  claim if succeeds { result.size == width }
  claim if succeeds and encoding == :raw {
    @is_at(old @rest, width * sample_size(maximum))
      and is_row_sampled_by(result, old @rest, 0, sample_size(maximum))
  }

  var row = List<Bool>()
  for x in 0..width {
    invariant row.size == x

    row.push(@sample(encoding, maximum) > 0)
  }

  row
}

fn PgmReader.byte(edit self) -> Int {
  first = @rest.first() else fail MaskError.cut_short
  @rest = @rest[1..]
  first
}

fn PgmReader.take_until(edit self, is_end: fn(u8) -> Bool) -> [u8] {
  taken = @rest[..@rest.find_where(is_end) else @rest.size]
  @rest = @rest[taken.size..]
  taken
}

fn PgmReader.skip_comment(edit self) {
  if @rest.starts_with("#") { _ = @take_until(byte => byte is '\n' | '\r') }
}

// Returns the next word that isn't in a comment. It's empty at the end of the file.
fn PgmReader.word(edit self) -> [u8] {
  claim @is_at(old @rest, old @rest.size - @rest.size)

  while @rest.first() is some(first) and ends_word(first) {
    invariant @is_at(old @rest, old @rest.size - @rest.size)

    @skip_comment()
    @rest = @rest.trim_start()
  }

  @take_until(ends_word)
}

fn PgmReader.sample(edit self, encoding: Encoding, maximum: Int) -> Int {
  value = match encoding {
    :raw => if maximum < 256 { @byte() } else { @byte() * 256 + @byte() }
    :plain => {
      digits = @word()
      if digits.is_empty() { fail MaskError.cut_short }
      digits.parse_digits(10) else fail MaskError.bad_sample
    }
  }

  if value > maximum { fail MaskError.bad_sample }
  value
}

// A raw image can't even end in a blank, as that may be a sample that a bad header has shifted.
fn PgmReader.is_finished(edit self, encoding: Encoding) -> Bool {
  match encoding {
    :raw => @rest.is_empty()
    :plain => @word().is_empty()
  }
}
