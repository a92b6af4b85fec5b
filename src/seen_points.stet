// The counting equations for a floor that has only the points seen. There's one for each named
// corner, and not for each kind, since the ways say just which corners they use.
import ./catalog { Catalog, Corner }
import ./equations { Equations }

// The unknowns are the number of tiles of each face, and then the number of points of each way. A
// repeat or a rotated copy of a way only repeats its column, which allows no other mix of tiles.
pub fn equations_for(catalog: Catalog, seen: [List<Corner>]) -> Equations {
  corners = catalog.corners()
  supplied = catalog.faces.map(face => corners.map(corner => if corner.face == face {
    face.symmetry
  } else {
    0
  }))

  used = seen.map(way => corners.map(corner => -way.count(each => each == corner)))
  Equations { kind_count: corners.size, columns: supplied + used }
}

// Returns each corner that's in no way, although its face is in one.
pub fn overlooked(catalog: Catalog, seen: [List<Corner>]) -> List<Corner> {
  var found = Set<Corner>()
  for way in seen { found.extend(way) }
  faces = Set.of(found.map(corner => corner.face))
  catalog.corners().filter(corner => faces.has(corner.face) and not found.has(corner))
}
