// The plain version of repair. It goes over every link again and again, until it learns nothing
// more.
pub fn plain_known(stored: [Bool]) -> List<Bool> {
  var known = copy stored, has_learned = true
  while has_learned {
    has_learned = false
    for knot in 0..known.size / 4 {
      for chain, back in [1, 2, 5] {
        var link: List<Int> = [4 * knot, 4 * knot + chain + 1]
        if knot >= back { link.push(4 * (knot - back) + chain + 1) }
        if link.count(block => not known[block]) != 1 { continue }
        for block in link { known[block] = true }
        has_learned = true
      }
    }
  }

  known
}
