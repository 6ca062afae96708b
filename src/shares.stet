// Shares out a ticket's net weight among the neighborhoods whose bins were in the load.
import decimal
import json { Json }
import ./fit { Lifted, Weights }
import ./state { Kg }

pub data Share is Json { neighborhood: Text, kg: Int }

// A ticket with no shares is unallocated.
pub type Allocation { pub readonly net_kg: Kg, pub readonly shares: List<Share> }
  claim @shares.is_empty() or @shares.sum(share => share.kg) == @net_kg
  claim every share in @shares { share.kg >= 0 }

pub fn allocate(net_kg: Kg, lifted: [Lifted], weights: Weights) -> Allocation {
  claim result.net_kg == net_kg
  claim result.shares.is_empty() == lifted.is_empty()

  // The neighborhoods that get a share are just those whose bins were lifted.
  claim every share in result.shares { lifted.any(bins => bins.neighborhood == share.neighborhood) }
  claim every bins in lifted {
    result.shares.any(share => share.neighborhood == bins.neighborhood)
  }

  if lifted.is_empty() { return Allocation { net_kg, shares: [] } }
  expected = grams_by_neighborhood(lifted, weights)
  kgs = decimal.split_by_weights(net_kg, expected.values()) else panic("every bin weighs something")
  neighborhoods = expected.keys()
  shares = List.filled_by(kgs.size, i => Share { neighborhood: neighborhoods[i], kg: kgs[i] })
  Allocation { net_kg, shares }
}

fn grams_by_neighborhood(lifted: [Lifted], weights: Weights) -> Map<Text, Int> {
  claim every neighborhood, _ in result { lifted.any(bins => bins.neighborhood == neighborhood) }
  claim every bins in lifted { result.has(bins.neighborhood) }

  var grams = Map<Text, Int>()
  for bins in lifted {
    grams.get_or_insert(bins.neighborhood, 0) += bins.count
      * weights.grams(bins.neighborhood, bins.liters)
  }

  grams
}
