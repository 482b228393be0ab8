// Works out what the chosen outlines save, and writes that as a table or as JSON.
import json { Json }
import unicode
import ./geometry { HalfPixels, Point }
import ./outlines { Outline }
import ./plans { Sprite, Terms }
import ./triangles { Triangle }

pub type Pixels = Decimal(1)

fn pixels(area: HalfPixels) -> Pixels { Pixels.units(area * 5) }

// Whether the sprites' total area fits in a report. No gain or saving can be larger than that.
pub fn can_count(sprites: [Sprite]) -> Bool {
  sprites.sum(sprite => i128(sprite.appearances) * sprite.plain_area()) <= Int.max_value() / 5
}

pub data Report { sprites: List<Entry>, total: Total }

// Its areas are for one appearance.
pub data Entry {
  name: Text,
  width: Int,
  height: Int,
  appearances: Int,
  is_plain_rectangle: Bool,
  area: Pixels,
  saved: Pixels,
  outline: List<(Int, Int)>,
  triangles: List<Triangle>?,  // left out unless dents are allowed
}

// Its areas count every appearance of every sprite.
pub data Total {
  budget: Int,
  corners: Int = 0,
  plain_area: Pixels = pixels(0),
  saved: Pixels = pixels(0),
  net_saved: Pixels = pixels(0),
}

Report is Json

pub spec fn Entry.corners(self) -> [Point] { @outline.map(((x, y)) => Point { x, y }) }

spec fn is_amount(shown: Pixels, half_pixels: Int) -> Bool { 2 * shown.units == 10 * half_pixels }

pub spec fn Entry.describes(self, sprite: Sprite, outline: Outline) -> Bool {
  @name == sprite.name
    and @corners() == outline.corners
    and @width == sprite.silhouette.width
    and @height == sprite.silhouette.rows.size
    and @appearances == sprite.appearances
    and @is_plain_rectangle == (plans.area_saved(sprite, outline) == 0)
    and is_amount(@area, geometry.enclosed_area(outline.corners))
    and is_amount(@saved, plans.area_saved(sprite, outline))
    and (@triangles is not none) == sprite.allows_dents()
    and if @triangles is some(listed) {
      triangles.cover_exactly(listed, outline.corners) and listed.is_sorted()
    }
}

pub spec fn Report.describes(self, sprites: [Sprite], plan: [Outline], terms: Terms) -> Bool {
  @sprites.size == sprites.size == plan.size
    and (every i, entry in @sprites { entry.describes(sprites[i], plan[i]) })
    and @total.budget == terms.budget
    and @total.corners == plan.sum(outline => outline.corners.size)
    and @total.plain_area.units
      == @sprites.sum(entry => entry.appearances * 10 * entry.width * entry.height)
    and @total.saved.units == @sprites.sum(entry => entry.appearances * entry.saved.units)
    and is_amount(@total.net_saved, plans.plan_gain(sprites, plan, terms))
}

pub fn Report.new(sprites: [Sprite], chosen: [Outline], terms: Terms) -> Report {
  require chosen.size == sprites.size
  claim result.describes(sprites, chosen, terms)

  var entries = List<Entry>(), total = Total { budget: terms.budget }
  for i, sprite in sprites {
    invariant is_amount(total.net_saved, plans.plan_gain(sprites[..i], chosen[..i], terms))

    outline = chosen[i]
    saved = sprite.plain_area() - outline.area
    net_saved = sprite.net_saving(outline, terms.corner_cost) else panic("a chosen outline pays")
    entries.push(Entry {
      name: sprite.name,
      width: sprite.silhouette.width,
      height: sprite.silhouette.rows.size,
      appearances: sprite.appearances,
      is_plain_rectangle: saved == 0,
      area: pixels(outline.area),
      saved: pixels(saved),
      outline: outline.corners.map(corner => (corner.x, corner.y)),
      triangles: if sprite.allows_dents() { triangles.split(outline.corners) } else { none },
    })

    total.corners += outline.corners.size
    total.plain_area += pixels(sprite.appearances * sprite.plain_area())
    total.saved += pixels(sprite.appearances * saved)
    total.net_saved += pixels(sprite.appearances * net_saved)
  }

  Report { sprites: entries, total }
}

pub fn Report.as_json(self) -> Text {
  claim result.ends_with("\n") and json.spells(result.bytes[..result.size - 1], self)

  json.encode(self) + "\n"
}

pub fn Report.as_table(self) -> Text {
  // Below the heading, each sprite has a row that starts with its name and ends with its corners.
  claim any unicode.format_table(rows, _) returned laid_out {
    result.starts_with(laid_out)
      and rows.size == @sprites.size + 1
      and every i, entry in @sprites { is_row_for(entry, rows[i + 1]) }
  }

  var rows: List<List<Text>> = [
    ["sprite", "size", "appearances", "corners", "saved", "", "outline"],
  ]
  for entry in @sprites { rows.push(entry.cells()) }
  unicode.format_table(rows, [:left, :right, :right, :right, :right, :right])
    + "\n"
    + @total.summary()
}

spec fn is_row_for(entry: Entry, cells: [Text]) -> Bool {
  corners = corner_list(entry.outline)
  cells.size == 7
    and cells[0] == entry.name
    and (cells[6] == corners or cells[6] == corners + " (plain rectangle)")
}

fn corner_list(outline: [(Int, Int)]) -> Text { outline.map(((x, y)) => "{x},{y}").join(" ") }

fn Entry.cells(self) -> List<Text> {
  claim is_row_for(self, result)

  corners = corner_list(@outline)
  [
    @name,
    "{@width}x{@height}",
    "{@appearances}",
    "{@outline.size}",
    "{@saved}",
    percentage(@saved, @saved + @area),
    if @is_plain_rectangle { "{corners} (plain rectangle)" } else { corners },
  ]
}

fn Total.summary(self) -> Text {
  """
    Corners used: {@corners} of {@budget}
    Pixels saved over all appearances: {@saved} of {@plain_area} ({percentage(@saved, @plain_area)})
    After paying for extra corners: {@net_saved} ({percentage(@net_saved, @plain_area)})

    """
}

fn percentage(part: Pixels, whole: Pixels) -> Text {
  if whole.units == 0 { return "0.0%" }
  tenths =
    part.units.mul_div(1000, whole.units, :half_even) else panic("a part is within its whole")
  "{tenths / 10}.{tenths % 10}%"
}
