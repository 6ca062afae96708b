import ./samples { plain_load }
import ./state { Liters }

fn carts(neighborhood: Str, count: Int) -> Lifted { Lifted { neighborhood, liters: 240, count } }

fn unfitted() -> Weights { fit.least_squares([]) }

fn kgs(allocation: Allocation) -> List<Int> { allocation.shares.map(share => share.kg) }

expect kgs(allocate(100, [carts("a", 1), carts("b", 1), carts("c", 1)], unfitted())) == [34, 33, 33]
expect kgs(allocate(1, [carts("a", 1), carts("b", 2)], unfitted())) == [0, 1]
expect kgs(allocate(0, [carts("a", 1), carts("b", 2)], unfitted())) == [0, 0]
expect kgs(allocate(100, [], unfitted())).is_empty()

test "a neighborhood with heavier bins gets more of a load" {
  loads =
    List.filled(500, plain_load("a", 100, 1000)) + List.filled(500, plain_load("b", 100, 2000))
  weights = fit.least_squares(loads)
  expect kgs(allocate(3300, [carts("a", 100), carts("b", 100)], weights)) == [1100, 2200]
}

type Place = a | b | c
type Bins = Int where 1 <= it <= 50_000

test "with no fitted weights, each share is within a kilogram of its part of the volume" (
  net_kg: Kg,
  rows: List<(Place, Liters, Bins)>,
) {
  lifted = rows.map(((place, liters, count)) => Lifted { neighborhood: place.name, liters, count })
  whole = lifted.sum(bins => bins.liters * bins.count)
  for share in allocate(net_kg, lifted, unfitted()).shares {
    own = lifted.sum(bins => if bins.neighborhood == share.neighborhood {
      bins.liters * bins.count
    } else {
      0
    })

    expect (share.kg * whole - net_kg * own).abs() < whole
  }
}
