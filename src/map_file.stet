// A damage map as it's written in its file, in the surveyor's own coordinates.
import json { Json }

// These ranges keep the rounding of floats far below any tolerance.
pub type Coordinate = F64 where -1e9 <= it <= 1e9, "must be within a billion of 0"
pub type Millimeters = F64 where 0.001 <= it <= 1e6, "must be from 0.001 to 1,000,000 mm"

pub type Position = (Coordinate, Coordinate)
pub type Chain = List<Position> where it.size >= 2, "needs at least 2 points"
pub type Outline = List<Position> where it.size >= 3, "needs at least 3 points"

// Names are printed in the report, where a control character could forge a line.
pub type Name = Text where is_printable(it), "can't be blank or hold control characters"

fn is_printable(name: Str) -> Bool {
  not name.is_blank() and not name.chars.any(char => char < ' ' or char.is_unsafe_to_print())
}

pub data Canvas { top_left: Position, bottom_right: Position, width_mm: Millimeters }
  where top_left.0 != bottom_right.0 and top_left.1 != bottom_right.1,
    "must have a width and a height"

pub data Mark { name: Name, at: Position }
pub data Crack { id: Name, points: Chain }
pub data Loss { id: Name, outline: Outline }
pub data Region { name: Name, outline: Outline }

pub data MapFile {
  canvas: Canvas? = none,
  tolerance_mm: Millimeters? = none,
  marks: List<Mark>,
  examined: List<Outline>? = none,  // If this is left out, the whole canvas was examined.
  not_examined: List<Outline> = [],
  regions: List<Region> = [],
  // These two have no default: a list that was forgotten would make all of the damage look new.
  cracks: List<Crack>,
  losses: List<Loss>,
}

MapFile is Json

pub data InvalidMap { reason: Text }

// Unknown fields are refused, since a misspelled "examined" would mean "all of it".
pub fn parse(bytes: [u8]) -> MapFile {
  text = bytes.utf8() else fail InvalidMap { reason: "isn't UTF-8 text" }
  map = json.decode_strict<MapFile>(text) catch e { fail InvalidMap { reason: "{e}" } }
  refuse_repeats("id", map.cracks.map(crack => crack.id) + map.losses.map(loss => loss.id))
  refuse_repeats("mark", map.marks.map(mark => mark.name))
  refuse_repeats("region", map.regions.map(region => region.name))
  map
}

fn refuse_repeats(what: Str, names: [Name]) {
  var seen = Set<Text>()
  for name in names {
    if seen.has(name) {
      fail InvalidMap { reason: "the {what} \"{name}\" is used twice" }
    }

    seen.add(name)
  }
}
