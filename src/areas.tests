import math
import ./samples { Sample, catalog_of }

fn area_of(angles: Str, sides: Str, repeat: Int = 1) -> Text {
  of(catalog_of("shape a\nangles {angles}\nsides {sides}\nrepeat {repeat}").shapes).decimal(0)
}

fn rectangle(width: Str, height: Str) -> Text { area_of("1/4 1/4", "{width} {height}", repeat: 2) }

test "known shapes have their known areas" {
  expect area_of("1/6", "1", repeat: 3) == "0.433013"
  expect area_of("3/8", "5", repeat: 8) == "120.711"
  expect area_of("1/4 5/8", "5 5", repeat: 8) == "341.421"
  expect area_of("1/4 1/4 3/4 1/4 1/4 1/4", "1 1 1 1 2 2") == "3"
}

test "an area is a plain decimal, with six significant digits and no needless zeros" {
  expect rectangle("0.1", "0.1") == "0.01"
  expect rectangle("10", "10.0") == "100"
  expect rectangle("1234567", "100") == "123457000"
  expect rectangle("2/3", "0.000001") == "0.000000666667"
  expect rectangle("0.9999994", "1") == "0.999999"
  expect rectangle("0.9999996", "1") == "1"
}

test "a tie goes either way, but a near tie goes the right way" {
  expect rectangle("1.000005", "1") is "1" | "1.00001"
  length = each(1, 20, 300)
  expect rectangle("1.000005{"0".repeat(length)}1", "1") == "1.00001"
  expect rectangle("1.000004{"9".repeat(length)}", "1") == "1"
}

test "a miss is shared among the sides, whichever corner comes first" {
  expect area_of("1/4 1/6 1/12", "5 10 8.66") == "21.6502"
  expect area_of("1/12 1/4 1/6", "8.66 5 10") == "21.6502"

  // The ends become 1 + 2/204 and 3 - 6/204, and stay 100 apart.
  expect area_of("1/4 1/4 1/4 1/4", each("100 1 100 3", "3 100 1 100")) == "199.02"
}

test "no size or thinness loses a digit" {
  zeros = "0".repeat(400)
  expect rectangle("1{zeros}", "3{zeros}") == "3{zeros}{zeros}"
  expect rectangle("1/1{zeros}", "0.3") == "0.{zeros}3"
  expect area_of("1/6 1/3 1/6 1/3", "1{zeros} 1/1{zeros} 1{zeros} 1/1{zeros}") == "0.866025"
  expect area_of("0.000000000000001 0.499999999999999", "1 1", repeat: 2)
    == "0.00000000000000628319"
  expect area_of("1999999999/4000000000", "1", repeat: 4_000_000_000) == "1273240000000000000"
}

// Walks around the whole outline in floats, and adds up the area under each side.
fn walked_area(shape: Shape) -> F64 {
  var steps = List<(F64, F64, F64)>(), heading = 0.0, miss_x = 0.0, miss_y = 0.0, perimeter = 0.0
  for _ in 0..shape.repeat {
    for i, side in shape.sides {
      heading += math.pi - math.tau * shape.angles[i].to_float()
      length = side.value.to_float()
      steps.push((length * heading.cos(), length * heading.sin(), length))
      miss_x += length * heading.cos()
      miss_y += length * heading.sin()
      perimeter += length
    }
  }

  var area = 0.0, height = 0.0
  for (x, y, length) in steps {
    rise = y - miss_y * length / perimeter
    area -= (x - miss_x * length / perimeter) * (height + rise / 2.0)
    height += rise
  }

  area
}

test "each sample's area is within half of its last digit of a walk around it" {
  shapes =
    catalog_of(Sample.all.map(sample => sample.described(sample.name, false)).join("")).shapes
  areas = of(shapes)
  for index, shape in shapes {
    printed = areas.decimal(index).to_float() else panic("it's a decimal")
    walked = walked_area(shape)
    expect (printed - walked).abs() <= 0.500001 * F64(10).pow(walked.log10().floor() - 5.0)
  }
}
