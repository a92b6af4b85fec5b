// What the maker knows of the floor that's to be laid.
import big { Integer }
import ./fraction { Fraction }

pub data Plan {
  area: Fraction,
  spare_percent: Fraction,
  stock: List<Integer>,  // for each shape
}
