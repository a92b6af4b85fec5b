// Reads a file's `floor` block, once its shapes are known. README.md has the format.
import big { Integer }
import ./catalog { Catalog, Corner, is_listed }
import ./fraction { Fraction }
import ./names
import ./plans { Plan }
import ./seen_points { are_listed }
import ./shape_file { Line, Mistake }
import ./tiles { Wedge, can_be_mirrored, is_mirror_image }
import ./ways { laid }

// The block starts with its `floor` line.
pub fn parse(block: [Line], catalog: Catalog) -> Plan {
  require not block.is_empty()
  claim if succeeds { are_listed(catalog, result.seen) }

  // There's a way for each `seen`. Only with `mirrored` are there more, which are their images.
  spec written = block[1..].count(line => line.keyword == "seen")
  claim if succeeds {
    if block[1..].any(line => line.keyword == "mirrored") {
      result.seen.size == 2 * written
        and are_mirror_images(catalog, result.seen[written..], result.seen[..written])
    } else {
      result.seen.size == written
    }
  }

  area = parse_area(block[0])
  var spare_percent: Fraction? = none
  var stock: List<Integer?> = List.filled(catalog.shapes.size, none)
  var seen = List<List<Corner>>(), seen_line_numbers = List<Int>(), is_mirrored = false
  by_name = corners_by_name(catalog)
  for done, line in block[1..] {
    invariant seen.size == block[1..][..done].count(earlier => earlier.keyword == "seen")
    invariant is_mirrored == block[1..][..done].any(earlier => earlier.keyword == "mirrored")

    match line.keyword {
      "spare" => {
        if spare_percent is not none { fail line.mistake("the floor already has its `spare` line") }
        spare_percent = parse_spare(line)
      }
      "stock" => {
        (shape, count) = parse_stock(line, catalog)
        if stock[shape] is not none {
          fail line.mistake("{catalog.shapes[shape].name} already has its `stock` line")
        }

        stock[shape] = count
      }
      "seen" => {
        seen.push(parse_seen(line, catalog, by_name))
        seen_line_numbers.push(line.number)
      }
      "mirrored" => {
        if is_mirrored {
          fail line.mistake("the floor already has its `mirrored` line")
        }

        if not line.values.is_empty() { fail line.mistake("mirrored takes no value") }
        is_mirrored = true
      }
      else =>
        fail line.mistake("expected shape, spare, stock, seen or mirrored, not `{line.keyword}`")
    }
  }

  // A way that's there twice does no harm, as src/seen_points.stet explains.
  if is_mirrored { seen.append(mirrored_ways(catalog, seen, seen_line_numbers)) }

  Plan {
    area,
    spare_percent: spare_percent else Fraction.of(0),
    stock: stock.map(count => count else Integer.from_int(0)),
    seen,
  }
}

fn parse_area(line: Line) -> Fraction {
  if only_number(line) is some(area) and not area.is_zero() { return area }
  fail line.mistake("floor takes one area above 0, such as 120000 or 12.5")
}

fn parse_spare(line: Line) -> Fraction {
  only_number(line) else fail line.mistake("spare takes one percentage, such as 5 or 7.5")
}

fn only_number(line: Line) -> Fraction? {
  if line.values is [word] { Fraction.parse(word) } else { none }
}

// Returns the shape's index, and its number of tiles.
fn parse_stock(line: Line, catalog: Catalog) -> (Size, Integer) {
  [name, digits] = line.values else fail line.mistake("expected `stock SHAPE COUNT`")
  index = catalog.shapes.find_where(shape => shape.name == name)
    else fail line.mistake("there's no shape named {name}")

  count = big.Nat.parse_decimal(digits, max_digits: digits.size)
    else fail line.mistake("`{digits}` isn't a count of tiles: write a whole number, 0 or more")

  (index, count.to_integer())
}

data NamedCorner { corner: Corner, wedge: Wedge }

fn corners_by_name(catalog: Catalog) -> Map<Text, NamedCorner> {
  claim every _, named in result { is_listed(catalog.kinds, named.corner) }

  var by_name = Map<Text, NamedCorner>()
  for kind in catalog.kinds {
    for corner in kind.corners {
      by_name[names.of_corner(catalog, corner)] = NamedCorner { corner, wedge: kind.wedge }
    }
  }

  by_name
}

fn parse_seen(line: Line, catalog: Catalog, by_name: Map<Text, NamedCorner>) -> List<Corner> {
  proved require every _, named in by_name { is_listed(catalog.kinds, named.corner) }
  claim if succeeds {
    every corner in result { is_listed(catalog.kinds, corner) }
  }

  var way = List<NamedCorner>(), total = Fraction.of(0)
  for name in line.values {
    invariant every earlier in way { is_listed(catalog.kinds, earlier.corner) }

    named = by_name.get(name) else fail line.mistake("there's no corner named {name} in CORNERS")
    total = total.add(named.wedge.angle)
    way.push(named)
  }

  if total != Fraction.of(1) {
    fail line.mistake("these angles total {total} of a turn, but they must total one turn")
  }

  for place, named in way {
    next = (place + 1) % way.size
    if named.wedge.end != way[next].wedge.start {
      pair = "{line.values[place]} and {line.values[next]}"
      sides = [named.wedge.end, way[next].wedge.start].map(side => names.of_length(catalog, side))
      fail line.mistake("between {pair}, sides {sides.join(" and ")} don't match")
    }
  }

  way.map(named => named.corner)
}

spec fn are_mirror_images(catalog: Catalog, images: [List<Corner>], seen: [List<Corner>]) -> Bool {
  images.size == seen.size and every index, way in seen {
    is_mirror_image(catalog.shapes, laid(images[index]), laid(way))
  }
}

// Returns each way's mirror image. One that would flip a one-sided tile is a mistake on its way's
// line, since it would be refused if it were written out.
fn mirrored_ways(
  catalog: Catalog,
  seen: [List<Corner>],
  line_numbers: [Int],
) -> List<List<Corner>> {
  proved require are_listed(catalog, seen)
  claim succeeds == every way in seen {
    every corner in way { can_be_mirrored(catalog.shapes, corner.face.shape) }
  }

  claim if succeeds {
    are_listed(catalog, result) and are_mirror_images(catalog, result, seen)
  }

  images = catalog.mirror_images()
  var mirrored = List<List<Corner>>()
  for index, way in seen {
    mirrored.push(way.reversed().map(corner => {
      images.get(corner) else fail would_flip(catalog, corner, line_numbers[index])
    }))
  }

  mirrored
}

fn would_flip(catalog: Catalog, corner: Corner, line_number: Int) -> Mistake {
  name = catalog.shapes[corner.face.shape].name
  Mistake {
    line: line_number,
    message: "this point can't be `mirrored`, since that would flip {name}, which is one-sided",
  }
}
