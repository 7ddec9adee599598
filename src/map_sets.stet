// A term for the claims about sets of maps. The program calls nothing here.
import bitset { BitSet }

pub spec fn is_subset(part: BitSet, whole: BitSet) -> Bool {
  every map: Int {
    if part.has(map) { whole.has(map) }
  }
}
