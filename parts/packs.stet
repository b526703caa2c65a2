// Turns a number of units into whole packs.
import ./units { PositiveUnits, Shortfall }

// The sizes that a supplier sells, in any order.
pub type PackSizes = List<PositiveUnits> where not it.is_empty(), "needs at least one size"

// Some packs of one size.
pub data Packs { size: PositiveUnits, count: Shortfall }

pub fn smallest(sizes: PackSizes) -> PositiveUnits {
  claim sizes.has(result) and every size in sizes { result <= size }

  sizes.min() else panic("PackSizes is never empty")
}

// Returns packs that hold at least `needed` units, largest first. A large pack is used wherever it
// brings no more than the smallest packs would have, so less than one of those is left over.
pub fn cover(needed: Shortfall, sizes: PackSizes) -> List<Packs> {
  claim every packs in result { sizes.has(packs.size) }
  claim needed <= units_in(result) < needed + smallest(sizes)

  step = smallest(sizes)
  var chosen = List<Packs>(), left: Int = needed
  for size in reverse sizes.sorted() {
    if left <= 0 { break }
    count = left.round_up(step) / size
    if count > 0 {
      chosen.push(Packs { size, count })
      left -= size * count
    }
  }

  chosen
}

pub spec fn units_in(chosen: [Packs]) -> Int { chosen.sum(packs => packs.size * packs.count) }
