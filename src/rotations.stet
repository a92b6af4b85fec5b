// Lists that go around in a circle, and so could start anywhere.

pub spec fn rotated<T: Exact>(items: [T], shift: Int) -> [T] {
  if 0 <= shift <= items.size { items[shift..] + items[..shift] } else { items }
}

pub fn rotate(ring: [Size], shift: Size) -> List<Size> { ring[shift..] + ring[..shift] }

// The one shift that does the work of two, in a list of this size.
pub spec fn combined(size: Int, a: Int, b: Int) -> Int {
  if a + b < size { a + b } else { a + b - size }
}

pub proof fn rotations_add<T: Exact>(items: [T], a: Int, b: Int) {
  require 0 <= a < items.size, 0 <= b < items.size
  claim identical(rotated(rotated(items, a), b), rotated(items, combined(items.size, a, b)))
}
