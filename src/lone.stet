// A load that's most of what was lifted in its neighborhoods sets their bin weights, so the fit
// can't tell whether it's wrong. Such a lone load is judged by the median load instead.
import ./fit { Sample }
import ./screening { Misfit, slack_kg }

// With fewer loads than this, the median may be the very one that's wrong.
const min_loads = 3

// A load's weight and volume. These are kept apart, so that nothing is rounded.
data Density { kg: Int, liters: Int } where liters > 0

fn density(load: Sample) -> Density { Density { kg: load.net_kg, liters: load.liters() } }

fn Density.is_below(self, other: Density) -> Bool { @kg * other.liters < other.kg * @liters }

// What one month's loads of a stream are like: their median, and their liters in each neighborhood.
pub type Yardstick { median: Density, liters: Map<Text, Int> }

// Returns none if there are too few loads to judge by.
pub fn yardstick(loads: [Sample]) -> Yardstick? {
  if loads.size < min_loads { return none }
  Yardstick { median: median_of(loads.map(density)), liters: liters_by_neighborhood(loads) }
}

// `load` is one of those that the yardstick was made from.
pub fn Yardstick.judge(self, load: Sample) -> Misfit? {
  misfit = try compare(density(load), @median)
  if @is_lone(load) { misfit } else { none }
}

fn compare(load: Density, median: Density) -> Misfit? {
  usual = median.kg * load.liters
  if (load.kg - slack_kg) * median.liters > 2 * usual { return :too_heavy }
  if 2 * (load.kg + slack_kg) * median.liters < usual { return :too_light }
  none
}

fn Yardstick.is_lone(self, load: Sample) -> Bool {
  own = liters_by_neighborhood([load])
  where_most = load.lifted.sum(bins => {
    ours = own.get(bins.neighborhood) else 0
    if 2 * ours > (@liters.get(bins.neighborhood) else 0) { bins.liters * bins.count } else { 0 }
  })

  2 * where_most > load.liters()
}

fn liters_by_neighborhood(loads: [Sample]) -> Map<Text, Int> {
  var liters = Map<Text, Int>()
  for load in loads {
    for bins in load.lifted {
      liters.get_or_insert(bins.neighborhood, 0) += bins.liters * bins.count
    }
  }

  liters
}

fn median_of(take densities: List<Density>) -> Density {
  require not densities.is_empty()

  densities.sort_with((a, b) => a.is_below(b))
  densities[(densities.size - 1) / 2]
}

spec fn liters_of(load: Sample) -> Int { load.lifted.sum(bins => bins.liters * bins.count) }

spec fn liters_in(load: Sample, neighborhood: Text) -> Int {
  load.lifted.sum(bins => if bins.neighborhood == neighborhood {
    bins.liters * bins.count
  } else {
    0
  })
}

// Whether over half of its liters are where it lifted more than the rest of `loads` together.
spec fn is_lone_among(load: Sample, loads: [Sample]) -> Bool {
  where_most = load.lifted.sum(bins => {
    own = liters_in(load, bins.neighborhood)
    others = loads.sum(each => liters_in(each, bins.neighborhood)) - own
    if own > others { bins.liters * bins.count } else { 0 }
  })

  2 * where_most > liters_of(load)
}

spec fn is_denser(a: Sample, b: Sample) -> Bool {
  a.net_kg * liters_of(b) > b.net_kg * liters_of(a)
}

// Whether it has the middle grams per liter, or the lower of the two that are in the middle.
spec fn is_median_of(median: Sample, loads: [Sample]) -> Bool {
  2 * loads.count(load => is_denser(median, load)) < loads.size
    and 2 * loads.count(load => is_denser(load, median)) <= loads.size
}

// Whether it's at most 100 kg outside half to twice what its bins would weigh at that median.
spec fn is_in_band(load: Sample, median: Sample) -> Bool {
  median.net_kg * liters_of(load) <= 2 * (load.net_kg + 100) * liters_of(median)
    and (load.net_kg - 100) * liters_of(median) <= 2 * median.net_kg * liters_of(load)
}

// Whether one of `loads` either isn't judged as a lone load, or is within its band.
pub spec fn passes(load: Sample, loads: [Sample]) -> Bool {
  opaque
  loads.size < 3
    or not is_lone_among(load, loads)
    or any median in loads { is_median_of(median, loads) and is_in_band(load, median) }
}
