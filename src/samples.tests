// Shapes that several modules' tests share.
import ./catalog { Catalog }
import ./shape_file

pub fn catalog_of(text: Str) -> Catalog { Catalog(shape_file.parse(text)) }

// Returns regular polygons with sides of 1, each named for its number of corners.
pub fn regular(corner_counts: [Int]) -> Text {
  corner_counts.map(n => "shape p{n}\nangles {n - 2}/{2 * n}\nsides 1\nrepeat {n}\n").join("")
}

pub const star = "shape star\nangles 1/4 5/8\nsides 1 1\nrepeat 8\n"
pub const cross = "shape cross\nangles 1/4 3/8 3/4 3/8\nsides 1 1 1 1\nrepeat 4\n"

// A right triangle that differs from its mirror image. `mark` is empty or "one-sided".
pub fn half_triangle(mark: Str) -> Text {
  "shape half {mark}\nangles 1/4 1/6 1/12\nsides 1 2 1.732\n"
}
