// The shapes and helpers that several modules' tests share.
import ./catalog { Catalog, Corner }
import ./counting { Counting, Proportions }
import ./floor_block
import ./model
import ./plans { Plan }
import ./shape_file

pub fn catalog_of(text: Str) -> Catalog { Catalog(shape_file.parse(text).shapes) }

pub fn plan_of(text: Str) -> Plan {
  floor_block.parse(
    shape_file.parse(text).floor_lines else panic("there's no floor"),
    catalog_of(text),
  )
}

// Returns the file's first mistake with its line number, or "none".
pub fn mistake_in(text: Str) -> Text {
  {
    if shape_file.parse(text).floor_lines is not none { _ = plan_of(text) }
  } catch mistake {
    return "{mistake.line else 0}: {mistake.message}"
  }

  "none"
}

pub fn counting_of(text: Str) -> Counting { Counting(catalog_of(text)) }

pub fn proportions_of(text: Str) -> Proportions {
  :not_ruled_out(proportions) = counting_of(text).verdict() else panic("it was ruled out")
  proportions
}

// Returns the model's tile that lies with this corner at the point, or that tile's mirror image.
pub fn model_tile(catalog: Catalog, corner: Corner, is_mirrored: Bool = false) -> model.Laid {
  model.lay(
    catalog.shapes,
    corner.face.shape,
    corner.position,
    corner.face.is_flipped != is_mirrored,
  )
}

pub fn corner_laid_as(catalog: Catalog, tile: model.Laid) -> Corner? {
  catalog.corners().first_where(corner => model_tile(catalog, corner) == tile)
}

// Returns regular polygons with sides of 1, each named for its number of corners.
pub fn regular(corner_counts: [Int]) -> Text {
  corner_counts.map(n => "shape p{n}\nangles {n - 2}/{2 * n}\nsides 1\nrepeat {n}\n").join("")
}

// A rhombus with sides of 1, whose tip is `tip` / `folds` of a turn. `folds` has to be even.
pub fn rhombus(name: Str, folds: i128, tip: Int = 1) -> Text {
  "shape {name}\nangles {tip}/{folds} {folds / 2 - tip}/{folds}\nsides 1 1\nrepeat 2\n"
}

pub const star = "shape star\nangles 1/4 5/8\nsides 1 1\nrepeat 8\n"
pub const cross = "shape cross\nangles 1/4 3/8 3/4 3/8\nsides 1 1 1 1\nrepeat 4\n"

// A right triangle that differs from its mirror image. `mark` is empty or "one-sided".
pub fn half_triangle(mark: Str) -> Text {
  "shape half {mark}\nangles 1/4 1/6 1/12\nsides 1 2 1.732\n"
}

// Shapes with every sort of symmetry, for generated sets.
pub table Sample | angles: Str               | sides: Str        | repeat: Int {
  triangle       | "1/6"                     | "1"               | 3
  square         | "1/4 1/4"                 | "1 1"             | 2
  hexagon        | "1/3"                     | "1"               | 6
  octagon        | "3/8"                     | "1"               | 8
  brick          | "1/4 1/4"                 | "1 2"             | 2
  diamond        | "1/6 1/3"                 | "1 1"             | 2
  slant          | "1/6 1/3"                 | "1 2"             | 2
  other_slant    | "1/6 1/3"                 | "2 1"             | 2
  trapezoid      | "1/6 1/3 1/3 1/6"         | "1 1 1 2"         | 1
  kite           | "1/4 1/6 1/4 1/3"         | "1.732 1.732 1 1" | 1
  house          | "1/4 1/4 5/12 1/6 5/12"   | "1 1 1 1 1"       | 1
  boot           | "1/4 1/4 1/3 1/6"         | "1.732 1 2 2"     | 1
  elbow          | "1/4 1/4 3/4 1/4 1/4 1/4" | "1 1 1 1 2 2"     | 1
  eight_star     | "1/4 5/8"                 | "1 1"             | 8
}

pub fn Sample.described(self, name: Str, is_one_sided: Bool) -> Text {
  mark = if is_one_sided { "one-sided" } else { "" }
  "shape {name} {mark}\nangles {@angles}\nsides {@sides}\nrepeat {@repeat}\n"
}
