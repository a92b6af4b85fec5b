// What the maker knows of the floor that's to be laid.
import big { Integer }
import ./catalog { Corner }
import ./fraction { Fraction }

pub data Plan {
  area: Fraction,
  spare_percent: Fraction,
  stock: List<Integer>,      // for each shape
  seen: List<List<Corner>>,  // the ways that corners meet in it, if any are known
} where area.numerator.sign() > 0
