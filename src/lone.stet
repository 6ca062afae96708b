// A load that's most of what was lifted in its neighborhoods sets their bin weights, so the fit
// can't tell whether it's wrong. Such a lone load is judged by the median load instead.
import ./fit { Sample }
import ./screening { Misfit, slack_kg }
import ./state { Kg }

// With fewer loads than this, the median may be the very one that's wrong.
const min_loads = 3

// A load's weight and volume. These are kept apart, so that nothing is rounded.
data Density { kg: Kg, liters: Int } where liters > 0

fn density(load: Sample) -> Density { Density { kg: load.net_kg, liters: load.liters() } }

fn is_less(a: Density, b: Density) -> Bool { i128(a.kg) * b.liters < i128(b.kg) * a.liters }

// What one month's loads of a stream are like: their median, and their liters in each neighborhood.
pub type Yardstick { median: Density, liters: Map<Text, Int> }

pub spec fn Yardstick.is_of(self, loads: [Sample]) -> Bool {
  opaque
  loads.size >= 3
    and (any load in loads {
      is_median_of(load, loads) and @median.kg == load.net_kg and @median.liters == liters_of(load)
    })
    and every place: Text {
      (@liters.get(place) else 0) == loads.sum(each => liters_in(each, place))
    }
}

// Returns none if there are too few loads to judge by.
pub fn yardstick(loads: [Sample]) -> Yardstick? {
  proved require fit.none_is_small(loads)
  claim (result is none) == (loads.size < 3)
  claim if result is some(made) { made.is_of(loads) }

  if loads.size < min_loads { return none }
  densities = loads.map(density)
  median = median_of(densities)
  prove every at in 0..loads.size {
    if densities[at] == median { is_median_of(loads[at], loads) }
  } by {
    median_is_a_load(loads, densities, at)
  }

  Yardstick { median, liters: liters_by_neighborhood(loads) }
}

// `load` is one of those that the yardstick was made from.
pub fn Yardstick.judge(self, load: Sample) -> Misfit? {
  claim every loads: [Sample] {
    if @is_of(loads) and result is none { passes(load, loads) }
  }

  misfit = try compare(density(load), @median)
  if @is_lone(load) { misfit } else { none }
}

fn compare(load: Density, median: Density) -> Misfit? {
  usual = median.kg * load.liters
  if (load.kg - slack_kg) * median.liters > 2 * usual { return :too_heavy }
  if 2 * (load.kg + slack_kg) * median.liters < usual { return :too_light }
  none
}

fn Yardstick.is_lone(self, load: Sample) -> Bool {
  claim every loads: [Sample] {
    if @is_of(loads) { result == is_lone_among(load, loads) }
  }

  own = liters_by_neighborhood([load])
  where_most = load.lifted.sum(bins => {
    ours = own.get(bins.neighborhood) else 0
    if 2 * ours > (@liters.get(bins.neighborhood) else 0) { bins.liters * bins.count } else { 0 }
  })

  2 * where_most > load.liters()
}

fn liters_by_neighborhood(loads: [Sample]) -> Map<Text, Int> {
  claim every place: Text {
    (result.get(place) else 0) == loads.sum(load => liters_in(load, place))
  }

  var liters = Map<Text, Int>()
  for load in loads {
    for bins in load.lifted {
      liters.get_or_insert(bins.neighborhood, 0) += bins.liters * bins.count
    }
  }

  liters
}

fn median_of(densities: [Density]) -> Density {
  require not densities.is_empty()
  claim densities.has(result) and result.is_middle_of(densities)

  var sorted = copy densities
  sorted.sort_with((a, b) => is_less(a, b))
  middle = (sorted.size - 1) / 2
  proof middle_of_sorted(densities, sorted, middle)
  sorted[middle]
}

spec fn liters_of(load: Sample) -> Int { load.lifted.sum(bins => bins.liters * bins.count) }

spec fn liters_in(load: Sample, neighborhood: Text) -> Int {
  load.lifted.sum(bins => if bins.neighborhood == neighborhood {
    bins.liters * bins.count
  } else {
    0
  })
}

// Whether over half of its liters are where it lifted more than the rest of `loads` together.
spec fn is_lone_among(load: Sample, loads: [Sample]) -> Bool {
  where_most = load.lifted.sum(bins => {
    own = liters_in(load, bins.neighborhood)
    others = loads.sum(each => liters_in(each, bins.neighborhood)) - own
    if own > others { bins.liters * bins.count } else { 0 }
  })

  2 * where_most > liters_of(load)
}

spec fn is_denser(a: Sample, b: Sample) -> Bool {
  a.net_kg * liters_of(b) > b.net_kg * liters_of(a)
}

// Whether it has the middle grams per liter, or the lower of the two that are in the middle.
spec fn is_median_of(median: Sample, loads: [Sample]) -> Bool {
  2 * loads.count(load => is_denser(median, load)) < loads.size
    and 2 * loads.count(load => is_denser(load, median)) <= loads.size
}

// A load's band is half to twice what its bins would weigh at the median, and 100 kg either side.
spec fn is_above_band(load: Sample, median: Sample) -> Bool {
  (load.net_kg - 100) * liters_of(median) > 2 * median.net_kg * liters_of(load)
}

spec fn is_below_band(load: Sample, median: Sample) -> Bool {
  2 * (load.net_kg + 100) * liters_of(median) < median.net_kg * liters_of(load)
}

// Whether another of `loads`, of which it's one, lifted bins in one of its neighborhoods.
spec fn has_neighbor_among(load: Sample, loads: [Sample]) -> Bool {
  any bins in load.lifted {
    loads.sum(each => liters_in(each, bins.neighborhood)) > liters_in(load, bins.neighborhood)
  }
}

// Whether it's within its band, or else isn't lone and has a neighbor that's out on the same side.
spec fn passes_at(median: Sample, load: Sample, loads: [Sample]) -> Bool {
  if is_above_band(load, median) {
    not is_lone_among(load, loads)
      and has_neighbor_among(load, loads.filter(each => is_above_band(each, median)))
  } else if is_below_band(load, median) {
    not is_lone_among(load, loads)
      and has_neighbor_among(load, loads.filter(each => is_below_band(each, median)))
  } else {
    true
  }
}

// Whether the median of `loads` gives no reason to flag this one of them.
pub spec fn passes(load: Sample, loads: [Sample]) -> Bool {
  opaque
  loads.size < 3
    or any median in loads { is_median_of(median, loads) and passes_at(median, load, loads) }
}

spec fn Density.is_middle_of(self, all: [Density]) -> Bool {
  2 * all.count(other => is_less(other, self)) < all.size
    and 2 * all.count(other => is_less(self, other)) <= all.size
}

proof fn middle_of_sorted(all: [Density], sorted: [Density], middle: Int) {
  require is_permutation(sorted, all), sorted.sorted((a, b) => is_less(a, b))
  require sorted.size > 0, middle == (sorted.size - 1) / 2
  claim sorted[middle].is_middle_of(all)

  spec median = sorted[middle]
  prove sorted[middle..].count(other => is_less(other, median)) == 0
  prove sorted[..middle + 1].count(other => is_less(median, other)) == 0
  count_join(sorted[..middle], sorted[middle..], other => is_less(other, median))
  count_join(sorted[..middle + 1], sorted[middle + 1..], other => is_less(median, other))
}

proof fn median_is_a_load(loads: [Sample], densities: [Density], at: Int) {
  require densities.size == loads.size, 0 <= at < loads.size, densities[at].is_middle_of(densities)
  require every i, load in loads {
    densities[i].kg == load.net_kg and densities[i].liters == liters_of(load)
  }

  claim is_median_of(loads[at], loads)
}
