// What the report's sentences mean, in terms of tiles and floors. Each function that words one of
// them has a `proved require` that it's true.
import big { Integer }
import ./catalog { Catalog }
import ./equations { value_at }
import ./floors { Tile }
import ./tiles { Laid, is_way }
import ./ways

// Each corner scores the points of its kind.
pub spec fn score(catalog: Catalog, points: [Integer], corners: [Laid]) -> Int {
  ways.ring_of(catalog, corners).sum(kind => value_at(points, kind))
}

// Every tile totals more than 0, but no meeting point does.
pub spec fn scores_rule_out(catalog: Catalog, points: [Integer]) -> Bool {
  opaque
  points.size == catalog.kinds.size
    and every tile: Tile {
      if tile.is_allowed(catalog.shapes) {
        score(catalog, points, tile.corners(catalog.shapes)) > 0
      }
    }
    and every point: List<Laid> {
      if is_way(catalog.shapes, point) { score(catalog, points, point) <= 0 }
    }
}
