// A load that's most of what was lifted in its neighborhoods sets their bin weights, so the fit
// can't tell whether it's wrong. Such a lone load is judged by the median load instead.
import ./fit { Sample }

spec fn liters_of(load: Sample) -> Int { load.lifted.sum(bins => bins.liters * bins.count) }

spec fn liters_in(load: Sample, neighborhood: Text) -> Int {
  load.lifted.sum(bins => if bins.neighborhood == neighborhood { bins.liters * bins.count } else { 0 })
}

// Whether over half of its liters are where it lifted more than the rest of `loads` together.
spec fn is_lone_among(load: Sample, loads: [Sample]) -> Bool {
  where_most = load.lifted.sum(bins => {
    own = liters_in(load, bins.neighborhood)
    others = loads.sum(each => liters_in(each, bins.neighborhood)) - own
    if own > others { bins.liters * bins.count } else { 0 }
  })

  2 * where_most > liters_of(load)
}

spec fn is_denser(a: Sample, b: Sample) -> Bool { a.net_kg * liters_of(b) > b.net_kg * liters_of(a) }

// Whether it has the middle grams per liter, or the lower of the two that are in the middle.
spec fn is_median_of(median: Sample, loads: [Sample]) -> Bool {
  2 * loads.count(load => is_denser(median, load)) < loads.size
    and 2 * loads.count(load => is_denser(load, median)) <= loads.size
}

// Whether it's at most 100 kg outside half to twice what its bins would weigh at that median.
spec fn is_in_band(load: Sample, median: Sample) -> Bool {
  median.net_kg * liters_of(load) <= 2 * (load.net_kg + 100) * liters_of(median)
    and (load.net_kg - 100) * liters_of(median) <= 2 * median.net_kg * liters_of(load)
}

// Whether one of `loads` either isn't judged as a lone load, or is within its band.
pub spec fn passes(load: Sample, loads: [Sample]) -> Bool {
  opaque
  loads.size < 3
    or not is_lone_among(load, loads)
    or any median in loads { is_median_of(median, loads) and is_in_band(load, median) }
}
