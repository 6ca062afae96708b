// Adds up settled loads, for the city and for each neighborhood.
import json { Json }
import ./loads { Load }
import ./shares { Share }
import ./state { Edition, EditionRow }

// `rejected_kg` is the part of `garbage_kg` that was put out as recycling, and `in_review_kg` is
// the part of both streams that a supervisor has yet to look at.
pub data Totals {
  garbage_kg: Int = 0,
  recycling_kg: Int = 0,
  rejected_kg: Int = 0,
  in_review_kg: Int = 0,
}

pub Totals is Json

// Lets one claim be about all four.
pub type Figure = garbage | recycling | rejected | in_review

pub spec fn Totals.kg(self, figure: Figure) -> Int {
  match figure {
    :garbage => @garbage_kg
    :recycling => @recycling_kg
    :rejected => @rejected_kg
    :in_review => @in_review_kg
  }
}

fn Totals.add(edit self, load: Load, kg: Int) {
  proved require load.entry.standing.voided is none
  claim every figure: Figure {
    @kg(figure) == (old self).kg(figure) + if counts_in(load, figure) { kg } else { 0 }
  }

  match load.counted_as() {
    :garbage => @garbage_kg += kg
    :recycling => @recycling_kg += kg
  }

  if load.entry.standing.rejection is not none { @rejected_kg += kg }
  if load.status() == :in_review { @in_review_kg += kg }
}

fn Totals.plus(self, other: Totals) -> Totals {
  claim every figure: Figure { result.kg(figure) == @kg(figure) + other.kg(figure) }

  Totals {
    garbage_kg: @garbage_kg + other.garbage_kg,
    recycling_kg: @recycling_kg + other.recycling_kg,
    rejected_kg: @rejected_kg + other.rejected_kg,
    in_review_kg: @in_review_kg + other.in_review_kg,
  }
}

pub fn Totals.minus(self, other: Totals) -> Totals {
  claim every figure: Figure { result.kg(figure) == @kg(figure) - other.kg(figure) }

  Totals {
    garbage_kg: @garbage_kg - other.garbage_kg,
    recycling_kg: @recycling_kg - other.recycling_kg,
    rejected_kg: @rejected_kg - other.rejected_kg,
    in_review_kg: @in_review_kg - other.in_review_kg,
  }
}

pub fn Totals.is_zero(self) -> Bool { self == Totals {} }

pub type Tonnage {
  pub readonly city: Totals = Totals {},
  pub readonly unallocated: Totals = Totals {},
  pub readonly neighborhoods: Map<Text, Totals> = Map(),
}
  // Each of the city's kilograms is in one neighborhood, or else is unallocated.
  claim every figure: Figure {
    @city.kg(figure) == @unallocated.kg(figure) + total_of(@neighborhoods, figure)
  }

pub fn Tonnage.new() -> Tonnage { Tonnage {} }

pub fn Tonnage.of(self, neighborhood: Str) -> Totals {
  claim every figure: Figure {
    result.kg(figure) == charged(@neighborhoods, neighborhood, figure)
  }

  @neighborhoods.get(neighborhood) else Totals {}
}

// A void ticket counts for nothing. Any other counts as garbage unless it was recycled.
spec fn counts_in(load: Load, figure: Figure) -> Bool {
  is_rejected = load.entry.standing.rejection is not none
  was_recycled = load.entry.weighing.stream is :recycling and not is_rejected
  load.entry.standing.voided is none and match figure {
    :garbage => not was_recycled
    :recycling => was_recycled
    :rejected => is_rejected
    :in_review => load.status() == :in_review
  }
}

// What a load adds to one of the city's figures, to what's unallocated, and to a neighborhood's.
spec fn city_part(load: Load, figure: Figure) -> Int {
  weighing = load.entry.weighing
  if counts_in(load, figure) { weighing.loaded_kg - weighing.empty_kg } else { 0 }
}

// Whatever two loads' flags are, they add the same to the city if their tickets are the same.
pub proof fn a_flag_moves_no_kilogram(a: Load, b: Load) {
  require a.entry.weighing == b.entry.weighing, a.entry.standing == b.entry.standing
  claim city_part(a, :garbage) == city_part(b, :garbage)
  claim city_part(a, :recycling) == city_part(b, :recycling)
}

spec fn unallocated_part(load: Load, figure: Figure) -> Int {
  if load.entry.lifted.is_empty() { city_part(load, figure) } else { 0 }
}

spec fn neighborhood_part(load: Load, id: Str, figure: Figure) -> Int {
  if counts_in(load, figure) { share_of(load.allocation.shares, id) } else { 0 }
}

pub fn Tonnage.add(edit self, load: Load) {
  // A load is counted once, and shows as unallocated if it has no lifts.
  claim every figure: Figure {
    @city.kg(figure) == (old @city).kg(figure) + city_part(load, figure)
  }

  claim every figure: Figure {
    @unallocated.kg(figure) == (old @unallocated).kg(figure) + unallocated_part(load, figure)
  }

  // Each neighborhood is charged its own share, and nothing else.
  claim every id: Text {
    every figure: Figure {
      charged(@neighborhoods, id, figure)
        == charged(old @neighborhoods, id, figure) + neighborhood_part(load, id, figure)
    }
  }

  claim every id, _ in @neighborhoods {
    (old @neighborhoods).has(id) or load.allocation.shares.any(share => share.neighborhood == id)
  }

  claim if load.entry.standing.voided is not none { identical(self, old self) }

  // No neighborhood gets credit for recycling that the plant turned away.
  claim if load.entry.standing.rejection is not none {
    every id: Text { @of(id).recycling_kg == (old self).of(id).recycling_kg }
  }

  if load.status() == :void { return }
  @city.add(load, load.allocation.net_kg)
  if load.status() == :unallocated { @unallocated.add(load, load.allocation.net_kg) }
  add_shares(edit @neighborhoods, load)
}

pub spec fn Tonnage.has_gained(self, was: Tonnage, loads: [Load]) -> Bool {
  every figure: Figure {
    @city.kg(figure) == was.city.kg(figure) + loads.sum(load => city_part(load, figure))
      and @unallocated.kg(figure)
        == was.unallocated.kg(figure) + loads.sum(load => unallocated_part(load, figure))
      and every id: Text {
        charged(@neighborhoods, id, figure)
          == charged(was.neighborhoods, id, figure)
            + loads.sum(load => neighborhood_part(load, id, figure))
      }
  }
}

pub fn Tonnage.add_all(edit self, loads: [Load]) {
  claim @has_gained(old self, loads)
  claim every id, _ in @neighborhoods {
    (old @neighborhoods).has(id) or any load in loads {
      load.allocation.shares.any(share => share.neighborhood == id)
    }
  }

  for load in loads { @add(load) }
}

pub spec fn rows_kg(rows: [EditionRow], figure: Figure) -> Int {
  rows.sum(row => row.totals.kg(figure))
}

pub spec fn row_kg(rows: [EditionRow], id: Str, figure: Figure) -> Int {
  rows.sum(row => if row.id == id { row.totals.kg(figure) } else { 0 })
}

pub spec fn Tonnage.has_gained_edition(self, was: Tonnage, edition: Edition) -> Bool {
  every figure: Figure {
    @unallocated.kg(figure) == was.unallocated.kg(figure) + edition.unallocated.kg(figure)
      and @city.kg(figure)
        == was.city.kg(figure)
          + edition.unallocated.kg(figure)
          + rows_kg(edition.neighborhoods, figure)
      and every id: Text {
        charged(@neighborhoods, id, figure)
          == charged(was.neighborhoods, id, figure) + row_kg(edition.neighborhoods, id, figure)
      }
  }
}

// Whether every figure is the edition's. A missing row counts as zeros.
pub spec fn Tonnage.is_as_in(self, edition: Edition) -> Bool {
  every figure: Figure {
    @unallocated.kg(figure) == edition.unallocated.kg(figure)
      and @city.kg(figure)
        == edition.unallocated.kg(figure) + rows_kg(edition.neighborhoods, figure)
      and every id: Text {
        charged(@neighborhoods, id, figure) == row_kg(edition.neighborhoods, id, figure)
      }
  }
}

// Whether every figure is the sum of these loads.
pub spec fn Tonnage.is_sum_of(self, loads: [Load]) -> Bool {
  every figure: Figure {
    @city.kg(figure) == loads.sum(load => city_part(load, figure))
      and @unallocated.kg(figure) == loads.sum(load => unallocated_part(load, figure))
      and every id: Text {
        charged(@neighborhoods, id, figure)
          == loads.sum(load => neighborhood_part(load, id, figure))
      }
  }
}

// A neighborhood with no kilograms in the edition isn't charged, so it needs no row in a report.
pub fn Tonnage.add_edition(edit self, edition: Edition) {
  claim @has_gained_edition(old self, edition)
  claim every id, _ in @neighborhoods {
    (old @neighborhoods).has(id)
      or any row in edition.neighborhoods { row.id == id and not row.totals.is_zero() }
  }

  @city = @city.plus(edition.unallocated)
  @unallocated = @unallocated.plus(edition.unallocated)
  for row in edition.neighborhoods {
    if not row.totals.is_zero() { @charge(row.id, row.totals) }
  }
}

fn Tonnage.charge(edit self, id: Str, totals: Totals) {
  claim @unallocated == old @unallocated
  claim every figure: Figure {
    @city.kg(figure) == (old @city).kg(figure) + totals.kg(figure)
  }

  claim every other: Text {
    every figure: Figure {
      charged(@neighborhoods, other, figure)
        == charged(old @neighborhoods, other, figure)
          + if other == id { totals.kg(figure) } else { 0 }
    }
  }

  claim every other, _ in @neighborhoods { other == id or (old @neighborhoods).has(other) }

  @neighborhoods[id] = @of(id).plus(totals)
  @city = @city.plus(totals)
}

// The ids, in order, of the neighborhoods that aren't charged the same in both.
pub fn Tonnage.differing(self, other: Tonnage) -> List<Text> {
  claim every id: Text { result.has(id) == (@of(id) != other.of(id)) }

  ids = Set.of(@neighborhoods.keys() + other.neighborhoods.keys()).keys()
  ids.filter(id => @of(id) != other.of(id)).sorted()
}

fn add_shares(edit neighborhoods: Map<Text, Totals>, load: Load) {
  proved require load.entry.standing.voided is none
  spec shared = load.allocation.shares.sum(share => share.kg)
  claim every figure: Figure {
    total_of(neighborhoods, figure)
      == total_of(old neighborhoods, figure) + if counts_in(load, figure) { shared } else { 0 }
  }

  claim every id: Text {
    every figure: Figure {
      charged(neighborhoods, id, figure)
        == charged(old neighborhoods, id, figure) + neighborhood_part(load, id, figure)
    }
  }

  claim every id, _ in neighborhoods {
    (old neighborhoods).has(id) or load.allocation.shares.any(share => share.neighborhood == id)
  }

  for at, share in load.allocation.shares {
    spec done = load.allocation.shares[..at]

    invariant every figure: Figure {
      total_of(neighborhoods, figure)
        == total_of(old neighborhoods, figure)
          + if counts_in(load, figure) { done.sum(each => each.kg) } else { 0 }
    }

    invariant every id: Text {
      every figure: Figure {
        charged(neighborhoods, id, figure)
          == charged(old neighborhoods, id, figure)
            + if counts_in(load, figure) { share_of(done, id) } else { 0 }
      }
    }

    neighborhoods.get_or_insert(share.neighborhood, Totals {}).add(load, share.kg)
  }
}

spec fn total_of(neighborhoods: Map<Text, Totals>, figure: Figure) -> Int {
  neighborhoods.values().sum(totals => totals.kg(figure))
}

pub spec fn charged(neighborhoods: Map<Text, Totals>, id: Str, figure: Figure) -> Int {
  if neighborhoods.get(id) is some(totals) { totals.kg(figure) } else { 0 }
}

spec fn share_of(shares: [Share], id: Str) -> Int {
  shares.sum(share => if share.neighborhood == id { share.kg } else { 0 })
}

// A list that has each charged neighborhood once accounts for all that's allocated.
pub proof fn rows_add_up(sums: Tonnage, ids: [Text], figure: Figure) {
  require ids.all_distinct(id => id), every id, _ in sums.neighborhoods { ids.has(id) }
  claim sums.city.kg(figure)
    == sums.unallocated.kg(figure) + ids.sum(id => charged(sums.neighborhoods, id, figure))

  each_entry_is_listed_once(sums.neighborhoods.entry_list(), ids, figure)
}

// So rows that have each charged neighborhood's totals once leave no figure out.
pub proof fn rows_make_edition(sums: Tonnage, edition: Edition) {
  spec rows = edition.neighborhoods
  spec ids = rows.map(row => row.id)

  require ids.all_distinct(id => id), every id, _ in sums.neighborhoods { ids.has(id) }
  require edition.unallocated == sums.unallocated
  require every row in rows {
    every figure: Figure {
      row.totals.kg(figure) == charged(sums.neighborhoods, row.id, figure)
    }
  }

  claim sums.is_as_in(edition)

  prove every figure: Figure {
    sums.city.kg(figure) == sums.unallocated.kg(figure) + rows_kg(rows, figure)
  } by {
    rows_add_up(sums, ids, figure)
  }

  prove every figure: Figure {
    every id: Text {
      row_kg(rows, id, figure) == charged(sums.neighborhoods, id, figure)
    }
  }
}

spec fn listed_under(entries: [MapEntry<Text, Totals>], id: Text, figure: Figure) -> Int {
  entries.sum(entry => if entry.key == id { entry.value.kg(figure) } else { 0 })
}

proof fn each_entry_is_listed_once(entries: [MapEntry<Text, Totals>], ids: [Text], figure: Figure) {
  require ids.all_distinct(id => id), every entry in entries { ids.has(entry.key) }
  claim ids.sum(id => listed_under(entries, id, figure))
    == entries.sum(entry => entry.value.kg(figure))

  if not entries.is_empty() {
    each_entry_is_listed_once(entries[..entries.size - 1], ids, figure)
  }
}

pub type Percent = Decimal(1)

// Whether it's recycling's part of both streams, to the nearest tenth of a percent.
pub spec fn is_rate_of(percent: Percent?, totals: Totals) -> Bool {
  opaque
  whole = totals.garbage_kg + totals.recycling_kg
  if totals.garbage_kg < 0 or totals.recycling_kg < 0 { return true }
  rate = percent else return whole == 0
  whole > 0 and -whole <= 2 * (rate.units * whole - 1000 * totals.recycling_kg) <= whole
}

// Returns none if nothing was collected.
pub fn Totals.recycling_percent(self) -> Percent? {
  claim is_rate_of(result, self)

  Percent.units(1000).mul_div(@recycling_kg, @garbage_kg + @recycling_kg, :half_even)
}

expect Totals { garbage_kg: 1, recycling_kg: 2 }.recycling_percent() == 66.7
expect Totals {}.recycling_percent() is none
