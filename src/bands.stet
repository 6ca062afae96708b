// A load may be most of what the fit knows of a neighborhood or a bin size, and then the fit can't
// tell whether it's wrong. So each load is first compared with a band around the median load.
// That's the second of the three limits that screening.stet lists.
import ./fit { Sample }
import ./misfit { Misfit, slack_kg }
import ./state { Kg }

// With fewer loads than this, the median may be the very one that's wrong.
const min_loads = 3

// A load's weight and volume. These are kept apart, so that nothing is rounded.
data Density { kg: Kg, liters: Int } where liters > 0

fn density(load: Sample) -> Density { Density { kg: load.net_kg, liters: load.liters() } }

fn is_less(a: Density, b: Density) -> Bool { i128(a.kg) * b.liters < i128(b.kg) * a.liters }

// What one month's loads of a stream are like: their median, and the liters in each neighborhood
// of them all, of those above their bands and of those below.
pub type Yardstick {
  median: Density,
  liters: Map<Text, Int>,
  heavy_liters: Map<Text, Int>,
  light_liters: Map<Text, Int>,
}

pub spec fn Yardstick.is_of(self, loads: [Sample]) -> Bool {
  opaque
  loads.size >= 3
    and has_liters_of(@liters, loads)
    and has_liters_of(@heavy_liters, above_band(loads, @median.ratio()))
    and has_liters_of(@light_liters, below_band(loads, @median.ratio()))
    and any load in loads {
      is_median_of(load, loads) and @median.ratio() == ratio_of(load)
    }
}

// Returns none if there are too few loads to judge by.
pub fn yardstick(loads: [Sample]) -> Yardstick? {
  proved require fit.none_is_small(loads)
  claim (result is none) == (loads.size < 3)
  claim if result is some(made) { made.is_of(loads) }

  if loads.size < min_loads { return none }
  densities = loads.map(density)
  median = median_of(densities)
  prove every at in 0..loads.size {
    if densities[at] == median { is_median_of(loads[at], loads) }
  } by {
    median_is_a_load(loads, densities, at)
  }

  heavy = loads.filter(load => against_band(load, median) == :too_heavy)
  light = loads.filter(load => against_band(load, median) == :too_light)
  Yardstick {
    median,
    liters: liters_by_neighborhood(loads),
    heavy_liters: liters_by_neighborhood(heavy),
    light_liters: liters_by_neighborhood(light),
  }
}

// `load` is one of those that the yardstick was made from.
pub fn Yardstick.judge(self, load: Sample) -> Misfit? {
  claim every loads: [Sample] {
    if @is_of(loads) and result is none { passes(load, loads) }
  }

  misfit = try against_band(load, @median)

  // Its neighborhoods' bins may really be that heavy or light, if another load says so too.
  alike = if misfit == :too_heavy { @heavy_liters } else { @light_liters }
  if @is_lone(load) or not has_neighbor(load, alike) { misfit } else { none }
}

// `liters` are those of some loads, of which this is one.
fn has_neighbor(load: Sample, liters: Map<Text, Int>) -> Bool {
  claim every loads: [Sample] {
    if has_liters_of(liters, loads) { result == has_neighbor_among(load, loads) }
  }

  own = liters_by_neighborhood([load])
  load.lifted.any(bins => {
    (liters.get(bins.neighborhood) else 0) > (own.get(bins.neighborhood) else 0)
  })
}

fn against_band(load: Sample, median: Density) -> Misfit? {
  claim (result == :too_heavy) == is_above_band(load, median.ratio())
  claim (result == :too_light) == is_below_band(load, median.ratio())

  usual = median.kg * load.liters()
  if (load.net_kg - slack_kg) * median.liters > 2 * usual { return :too_heavy }
  if 2 * (load.net_kg + slack_kg) * median.liters < usual { return :too_light }
  none
}

fn Yardstick.is_lone(self, load: Sample) -> Bool {
  claim every loads: [Sample] {
    if @is_of(loads) { result == is_lone_among(load, loads) }
  }

  own = liters_by_neighborhood([load])
  where_most = load.lifted.sum(bins => {
    ours = own.get(bins.neighborhood) else 0
    if 2 * ours > (@liters.get(bins.neighborhood) else 0) { bins.liters * bins.count } else { 0 }
  })

  2 * where_most > load.liters()
}

fn liters_by_neighborhood(loads: [Sample]) -> Map<Text, Int> {
  claim has_liters_of(result, loads)

  var liters = Map<Text, Int>()
  for load in loads {
    for bins in load.lifted {
      liters.get_or_insert(bins.neighborhood, 0) += bins.liters * bins.count
    }
  }

  liters
}

fn median_of(densities: [Density]) -> Density {
  require not densities.is_empty()
  claim densities.has(result) and result.is_middle_of(densities)

  var sorted = copy densities
  sorted.sort_with((a, b) => is_less(a, b))
  middle = (sorted.size - 1) / 2
  proof middle_of_sorted(densities, sorted, middle)
  sorted[middle]
}

spec fn liters_of(load: Sample) -> Int { load.lifted.sum(bins => bins.liters * bins.count) }

spec fn liters_in(load: Sample, neighborhood: Text) -> Int {
  load.lifted.sum(bins => if bins.neighborhood == neighborhood {
    bins.liters * bins.count
  } else {
    0
  })
}

spec fn has_liters_of(liters: Map<Text, Int>, loads: [Sample]) -> Bool {
  every place: Text {
    (liters.get(place) else 0) == loads.sum(load => liters_in(load, place))
  }
}

// Whether over half of its liters are where it lifted more than the rest of `loads` together.
spec fn is_lone_among(load: Sample, loads: [Sample]) -> Bool {
  where_most = load.lifted.sum(bins => {
    own = liters_in(load, bins.neighborhood)
    others = loads.sum(each => liters_in(each, bins.neighborhood)) - own
    if own > others { bins.liters * bins.count } else { 0 }
  })

  2 * where_most > liters_of(load)
}

spec fn is_denser(a: Sample, b: Sample) -> Bool {
  a.net_kg * liters_of(b) > b.net_kg * liters_of(a)
}

// Whether it has the middle grams per liter, or the lower of the two that are in the middle.
spec fn is_median_of(median: Sample, loads: [Sample]) -> Bool {
  2 * loads.count(load => is_denser(median, load)) < loads.size
    and 2 * loads.count(load => is_denser(load, median)) <= loads.size
}

// A Density whose numbers have no limit.
spec data Ratio { kg: Int, liters: Int }

spec fn Density.ratio(self) -> Ratio { Ratio { kg: @kg, liters: @liters } }
spec fn ratio_of(load: Sample) -> Ratio { Ratio { kg: load.net_kg, liters: liters_of(load) } }

// A load's band is half to twice what its bins would weigh at the median, and 100 kg either side.
spec fn is_above_band(load: Sample, median: Ratio) -> Bool {
  (load.net_kg - 100) * median.liters > 2 * median.kg * liters_of(load)
}

spec fn is_below_band(load: Sample, median: Ratio) -> Bool {
  2 * (load.net_kg + 100) * median.liters < median.kg * liters_of(load)
}

spec fn above_band(loads: [Sample], median: Ratio) -> [Sample] {
  loads.filter(load => is_above_band(load, median))
}

spec fn below_band(loads: [Sample], median: Ratio) -> [Sample] {
  loads.filter(load => is_below_band(load, median))
}

// Whether another of `loads`, of which it's one, lifted bins in one of its neighborhoods.
spec fn has_neighbor_among(load: Sample, loads: [Sample]) -> Bool {
  any bins in load.lifted {
    loads.sum(each => liters_in(each, bins.neighborhood)) > liters_in(load, bins.neighborhood)
  }
}

// Whether it's within its band, or else isn't lone and has a neighbor that's out on the same side.
spec fn passes_at(median: Ratio, load: Sample, loads: [Sample]) -> Bool {
  if is_above_band(load, median) {
    not is_lone_among(load, loads) and has_neighbor_among(load, above_band(loads, median))
  } else if is_below_band(load, median) {
    not is_lone_among(load, loads) and has_neighbor_among(load, below_band(loads, median))
  } else {
    true
  }
}

// Whether the median of `loads` gives no reason to flag this one of them.
pub spec fn passes(load: Sample, loads: [Sample]) -> Bool {
  opaque
  loads.size < 3 or any median in loads {
    is_median_of(median, loads) and passes_at(ratio_of(median), load, loads)
  }
}

spec fn Density.is_middle_of(self, all: [Density]) -> Bool {
  2 * all.count(other => is_less(other, self)) < all.size
    and 2 * all.count(other => is_less(self, other)) <= all.size
}

proof fn middle_of_sorted(all: [Density], sorted: [Density], middle: Int) {
  require is_permutation(sorted, all), sorted.sorted((a, b) => is_less(a, b))
  require sorted.size > 0, middle == (sorted.size - 1) / 2
  claim sorted[middle].is_middle_of(all)

  spec median = sorted[middle]
  prove sorted[middle..].count(other => is_less(other, median)) == 0
  prove sorted[..middle + 1].count(other => is_less(median, other)) == 0
  count_join(sorted[..middle], sorted[middle..], other => is_less(other, median))
  count_join(sorted[..middle + 1], sorted[middle + 1..], other => is_less(median, other))
}

proof fn median_is_a_load(loads: [Sample], densities: [Density], at: Int) {
  require densities.size == loads.size, 0 <= at < loads.size, densities[at].is_middle_of(densities)
  require every i, load in loads {
    densities[i].kg == load.net_kg and densities[i].liters == liters_of(load)
  }

  claim is_median_of(loads[at], loads)
}
