// The counting equations for a floor that has only the points seen. There's one for each named
// corner, and not for each kind, since the ways say just which corners they use.
import big { Integer }
import ./catalog { Catalog, Corner, is_listed, mirror_image_has_same_views, symmetry_counts_alike }
import ./counting { Counting, tallies, weigh_tallies, weight_at }
import ./equations { Equations, dot, value_at }
import ./floors { Floor, Tile }
import ./rotations { rotated }
import ./sentences { alike_tile_shows_face, has_only, is_seen, shows_face }
import ./shapes { Shape }
import ./tiles { Laid, all_look_alike, are_copies, corners_viewing, is_on_offer, look_alike, view }
import ./ways { laid }

part proofs/seen_points

pub spec fn are_listed(catalog: Catalog, seen: [List<Corner>]) -> Bool {
  every way in seen {
    every corner in way { is_listed(catalog.kinds, corner) }
  }
}

spec fn named_corners(catalog: Catalog) -> [Corner] {
  opaque

  claim every corner: Corner { result.has(corner) == is_listed(catalog.kinds, corner) }

  catalog.kinds.flat_map(kind => kind.corners)
}

pub spec fn are_equations_for(
  catalog: Catalog,
  seen: [List<Corner>],
  equations: Equations,
) -> Bool {
  opaque
  equations.row_count == named_corners(catalog).size
    and equations.columns.size == catalog.faces.size + seen.size
    and every k, corner in named_corners(catalog) {
      is_row_for(catalog, seen, corner, equations.columns.map(column => column[k]))
    }
}

// Only the corner's own face supplies it, and a way uses it as often as it names it.
spec fn is_row_for(catalog: Catalog, seen: [List<Corner>], corner: Corner, row: [Int]) -> Bool {
  row.size == catalog.faces.size + seen.size
    and every j, face in catalog.faces {
      row[j] == if face == corner.face { face.symmetry } else { 0 }
    }
    and every j, way in seen {
      row[catalog.faces.size + j] == -way.count(each => each == corner)
    }
}

// The unknowns are the number of tiles of each face, and then the number of points of each way. A
// repeat or a rotated copy of a way only repeats its column, which allows no other mix of tiles.
pub fn equations_for(catalog: Catalog, seen: [List<Corner>]) -> Equations {
  claim are_equations_for(catalog, seen, result)

  corners = catalog.corners()
  supplied = catalog.faces.map(face => corners.map(corner => if corner.face == face {
    face.symmetry
  } else {
    0
  }))

  used = seen.map(way => corners.map(corner => -way.count(each => each == corner)))
  Equations { row_count: corners.size, columns: supplied + used }
}

// Returns each corner that's in no way, although its face is in one.
pub fn overlooked(catalog: Catalog, seen: [List<Corner>]) -> List<Corner> {
  var found = Set<Corner>()
  for way in seen { found.extend(way) }
  faces = Set.of(found.map(corner => corner.face))
  catalog.corners().filter(corner => faces.has(corner.face) and not found.has(corner))
}
