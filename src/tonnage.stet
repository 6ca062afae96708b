// Adds up settled loads, for the city and for each neighborhood.
import ./loads { Load }
import ./shares { Share }

// `rejected_kg` is the part of `garbage_kg` that was put out as recycling, and `in_review_kg` is
// the part of both streams that a supervisor has yet to look at.
pub data Totals {
  garbage_kg: Int = 0,
  recycling_kg: Int = 0,
  rejected_kg: Int = 0,
  in_review_kg: Int = 0,
}

fn Totals.add(edit self, load: Load, kg: Int) {
  match load.counted_as() {
    :garbage => @garbage_kg += kg
    :recycling => @recycling_kg += kg
  }

  if load.entry.standing.rejection is not none { @rejected_kg += kg }
  if load.status() == :in_review { @in_review_kg += kg }
}

pub type Tonnage {
  pub readonly city: Totals = Totals {},
  pub readonly unallocated: Totals = Totals {},
  pub readonly neighborhoods: Map<Text, Totals> = Map(),
}
  // Each of the city's kilograms is in one neighborhood, or else is unallocated.
  claim @city.garbage_kg == @unallocated.garbage_kg + garbage_in(@neighborhoods)
  claim @city.recycling_kg == @unallocated.recycling_kg + recycling_in(@neighborhoods)

pub fn Tonnage.new() -> Tonnage { Tonnage {} }

pub fn Tonnage.of(self, neighborhood: Str) -> Totals {
  @neighborhoods.get(neighborhood) else Totals {}
}

spec fn weighed(load: Load) -> Int {
  if load.entry.standing.voided is not none { return 0 }
  load.entry.weighing.loaded_kg - load.entry.weighing.empty_kg
}

spec fn was_recycled(load: Load) -> Bool {
  load.entry.weighing.stream is :recycling and load.entry.standing.rejection is none
}

spec fn both_streams(totals: Totals) -> Int { totals.garbage_kg + totals.recycling_kg }

pub fn Tonnage.add(edit self, load: Load) {
  // A load is counted once, and as garbage unless it was recycled.
  claim @city.recycling_kg
    == old @city.recycling_kg + if was_recycled(load) { weighed(load) } else { 0 }
  claim @city.garbage_kg
    == old @city.garbage_kg + if was_recycled(load) { 0 } else { weighed(load) }

  // Each neighborhood is charged its own share, and nothing else.
  claim if load.entry.standing.voided is none {
    every id: Text {
      charged_to(@neighborhoods, id)
        == charged_to(old @neighborhoods, id) + share_of(load.allocation.shares, id)
    }
  }

  claim if load.entry.standing.voided is not none { identical(self, old self) }

  // No neighborhood gets credit for recycling that the plant turned away.
  claim if load.entry.standing.rejection is not none {
    every id: Text { @of(id).recycling_kg == (old self).of(id).recycling_kg }
  }

  // A ticket with no lifts shows as unallocated, and no other does.
  claim both_streams(@unallocated)
    == both_streams(old @unallocated) + if load.entry.lifted.is_empty() { weighed(load) } else { 0 }

  if load.status() == :void { return }
  @city.add(load, load.allocation.net_kg)
  if load.status() == :unallocated { @unallocated.add(load, load.allocation.net_kg) }
  add_shares(edit @neighborhoods, load)
}

fn add_shares(edit neighborhoods: Map<Text, Totals>, load: Load) {
  spec shared = load.allocation.shares.sum(share => share.kg)
  claim garbage_in(neighborhoods)
    == garbage_in(old neighborhoods) + if was_recycled(load) { 0 } else { shared }
  claim recycling_in(neighborhoods)
    == recycling_in(old neighborhoods) + if was_recycled(load) { shared } else { 0 }
  claim every id: Text {
    charged_to(neighborhoods, id)
      == charged_to(old neighborhoods, id) + share_of(load.allocation.shares, id)
  }

  claim if not was_recycled(load) {
    every id: Text {
      recycled_by(neighborhoods, id) == recycled_by(old neighborhoods, id)
    }
  }

  for at, share in load.allocation.shares {
    spec done = load.allocation.shares[..at].sum(each => each.kg)

    invariant garbage_in(neighborhoods)
      == garbage_in(old neighborhoods) + if was_recycled(load) { 0 } else { done }
    invariant recycling_in(neighborhoods)
      == recycling_in(old neighborhoods) + if was_recycled(load) { done } else { 0 }

    invariant every id: Text {
      charged_to(neighborhoods, id)
        == charged_to(old neighborhoods, id) + share_of(load.allocation.shares[..at], id)
    }

    neighborhoods.get_or_insert(share.neighborhood, Totals {}).add(load, share.kg)
  }
}

spec fn garbage_in(neighborhoods: Map<Text, Totals>) -> Int {
  neighborhoods.values().sum(totals => totals.garbage_kg)
}

spec fn recycling_in(neighborhoods: Map<Text, Totals>) -> Int {
  neighborhoods.values().sum(totals => totals.recycling_kg)
}

spec fn recycled_by(neighborhoods: Map<Text, Totals>, id: Str) -> Int {
  neighborhoods.get(id)?.recycling_kg else 0
}

spec fn charged_to(neighborhoods: Map<Text, Totals>, id: Str) -> Int {
  if neighborhoods.get(id) is some(totals) { both_streams(totals) } else { 0 }
}

spec fn share_of(shares: [Share], id: Str) -> Int {
  shares.sum(share => if share.neighborhood == id { share.kg } else { 0 })
}

pub type Percent = Decimal(1)

// Returns none if nothing was collected.
pub fn Totals.recycling_percent(self) -> Percent? {
  Percent.units(1000).mul_div(@recycling_kg, @garbage_kg + @recycling_kg, :half_even)
}

expect Totals { garbage_kg: 1, recycling_kg: 2 }.recycling_percent() == 66.7
expect Totals {}.recycling_percent() is none
