// Reads a file's `floor` block, once its shapes are known. README.md has the format.
import big { Integer }
import ./catalog { Catalog }
import ./fraction { Fraction }
import ./plans { Plan }
import ./shape_file { Line }

// The block starts with its `floor` line.
pub fn parse(block: [Line], catalog: Catalog) -> Plan {
  area = parse_area(block[0])
  var spare_percent: Fraction? = none
  var stock: List<Integer?> = List.filled(catalog.shapes.size, none)
  for line in block[1..] {
    match line.keyword {
      "spare" => {
        if spare_percent is not none { fail line.mistake("the floor already has its `spare` line") }
        spare_percent = parse_spare(line)
      }
      "stock" => {
        (shape, count) = parse_stock(line, catalog)
        if stock[shape] is not none {
          fail line.mistake("{catalog.shapes[shape].name} already has its `stock` line")
        }

        stock[shape] = count
      }
      else => fail line.mistake("expected shape, spare or stock, not `{line.keyword}`")
    }
  }

  Plan {
    area,
    spare_percent: spare_percent else Fraction.of(0),
    stock: stock.map(count => count else Integer.from_int(0)),
  }
}

fn parse_area(line: Line) -> Fraction {
  if only_number(line) is some(area) and not area.is_zero() { return area }
  fail line.mistake("floor takes one area above 0, such as 120000 or 12.5")
}

fn parse_spare(line: Line) -> Fraction {
  only_number(line) else fail line.mistake("spare takes one percentage, such as 5 or 7.5")
}

fn only_number(line: Line) -> Fraction? {
  if line.values is [word] { Fraction.parse(word) } else { none }
}

// Returns the shape's index, and its number of tiles.
fn parse_stock(line: Line, catalog: Catalog) -> (Size, Integer) {
  [name, digits] = line.values else fail line.mistake("expected `stock SHAPE COUNT`")
  index = catalog.shapes.find_where(shape => shape.name == name)
    else fail line.mistake("there's no shape named {name}")

  count = big.Nat.parse_decimal(digits, max_digits: digits.size)
    else fail line.mistake("`{digits}` isn't a count of tiles: write a whole number, 0 or more")

  (index, count.to_integer())
}
