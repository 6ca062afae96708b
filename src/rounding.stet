// Rounds kilograms to tenths of a tonne, so that the parts of a whole still add up to it.

pub type Tonnes = Decimal(1)

const kg_per_tenth = 100

// A half goes up.
pub spec fn is_nearest(tenths: Int, kg: Int) -> Bool { -50 < 100 * tenths - kg <= 50 }

pub spec fn is_close(tenths: Int, kg: Int) -> Bool { -100 < 100 * tenths - kg < 100 }

pub spec fn are_parts(rounded: [Tonnes], kgs: [Int]) -> Bool {
  rounded.size == kgs.size
    and is_nearest(rounded.sum(part => part.units), kgs.sum())
    and every at, part in rounded { is_close(part.units, kgs[at]) }
}

pub fn nearest(kg: Int) -> Tonnes {
  claim is_nearest(result.units, kg)

  rounded_down(kg + kg_per_tenth / 2)
}

fn rounded_down(kg: Int) -> Tonnes { Tonnes.units(kg.floor_div(kg_per_tenth)) }

fn left_over(kg: Int) -> Int { kg.floor_mod(kg_per_tenth) }

// Rounds each part up or down, so that they add up to the nearest tenth of their sum.
pub fn parts(kgs: [Int]) -> List<Tonnes> {
  claim are_parts(result, kgs)

  parts_favoring(kgs, kgs.map(_ => false))
}

// The favored parts are the first to go up, then those with the most left over, and then the
// earliest. `split_by_weights` won't do, since it scales the parts and can miss one by over a
// tenth.
fn parts_favoring(kgs: [Int], is_favored: [Bool]) -> List<Tonnes> {
  require is_favored.size == kgs.size

  claim are_parts(result, kgs)

  // If a favored part goes down, then only favored parts go up.
  claim (every at, kg in kgs { not is_favored[at] or 100 * result[at].units >= kg })
    or every at, kg in kgs { is_favored[at] or 100 * result[at].units <= kg }

  var rounded = kgs.map(kg => rounded_down(kg))
  missing = nearest(kgs.sum()).units - rounded.sum(part => part.units)
  uneven = List.filled_by(kgs.size, at => at).filter(at => left_over(kgs[at]) > 0)
  queue = uneven.sorted_by(at => (not is_favored[at], -left_over(kgs[at])))
  prove queue.all_distinct(at => at)
  prove every at in queue { 0 <= at < kgs.size and kgs[at].floor_mod(100) > 0 }

  prove every at, kg in kgs {
    if kg.floor_mod(100) > 0 { queue.has(at) }
  }

  // The favored parts come first in the queue.
  prove every i in 0..queue.size {
    every j in i..queue.size { is_favored[queue[i]] or not is_favored[queue[j]] }
  }

  for done, at in queue[..missing] {
    invariant is_nearest(rounded.sum(part => part.units) + missing - done, kgs.sum())
    invariant every i, kg in kgs {
      rounded[i].units == kg.floor_div(100) + Int(queue[..done].has(i))
    }

    rounded[at] += 0.1
  }

  rounded
}

// Rounds two lists as `parts` does, where each inner part is some of the outer one. Rounded apart,
// an inner part could go up while its outer one goes down, and end up the larger.
pub fn nested_parts(outer_kgs: [Int], inner_kgs: [Int]) -> (List<Tonnes>, List<Tonnes>) {
  require outer_kgs.size == inner_kgs.size

  claim are_parts(result.0, outer_kgs) and are_parts(result.1, inner_kgs)
  claim if every at, kg in inner_kgs { kg <= outer_kgs[at] } {
    every at, part in result.1 { part <= result.0[at] }
  }

  usual = parts(outer_kgs)
  has_room = List.filled_by(usual.size, at => rounded_down(inner_kgs[at]) < usual[at])
  inner = parts_favoring(inner_kgs, has_room)
  needs_room = List.filled_by(usual.size, at => rounded_down(outer_kgs[at]) < inner[at])
  outer = parts_favoring(outer_kgs, needs_room)
  prove if every at, kg in inner_kgs { kg <= outer_kgs[at] } {
    every at, part in inner { part <= outer[at] }
  } by {
    there_is_room(outer_kgs, inner_kgs, usual, inner)
    room_is_given(outer_kgs, inner_kgs, outer, inner)
  }

  (outer, inner)
}

// The fewest tenths that an outer part can have, if it's to hold its inner one.
spec fn needed(outer_kgs: [Int], inner: [Tonnes], at: Int) -> Int {
  max((outer_kgs.get(at) else 0).floor_div(100), inner.get(at)?.units else 0)
}

// The outer parts have enough tenths between them. Either their usual ones do, or each inner part
// with room went up, and then the outer ones need to gain no more than the inner ones did.
proof fn there_is_room(outer_kgs: [Int], inner_kgs: [Int], usual: [Tonnes], inner: [Tonnes]) {
  spec all = range_list(0, inner.size)

  require are_parts(usual, outer_kgs), are_parts(inner, inner_kgs), usual.size == inner.size
  require every at, kg in inner_kgs { kg <= outer_kgs[at] }
  require (every at, kg in inner_kgs {
    kg.floor_div(100) >= usual[at].units or 100 * inner[at].units >= kg
  }) or every at, part in inner { part <= usual[at] }

  claim 100 * all.sum(at => needed(outer_kgs, inner, at)) - outer_kgs.sum() <= 50

  if every at, part in inner { part <= usual[at] } {
    sum_le(all, at => needed(outer_kgs, inner, at), at => usual[at].units)
  } else {
    sum_le(
      all,
      at => 100 * needed(outer_kgs, inner, at) - outer_kgs[at],
      at => 100 * inner[at].units - inner_kgs[at],
    )
  }
}

proof fn room_is_given(outer_kgs: [Int], inner_kgs: [Int], outer: [Tonnes], inner: [Tonnes]) {
  spec all = range_list(0, inner.size)

  require are_parts(outer, outer_kgs), are_parts(inner, inner_kgs), outer.size == inner.size
  require every at, kg in inner_kgs { kg <= outer_kgs[at] }
  require 100 * all.sum(at => needed(outer_kgs, inner, at)) - outer_kgs.sum() <= 50
  require (every at, part in inner { part <= outer[at] })
    or every at, part in outer { part.units <= needed(outer_kgs, inner, at) }

  claim every at, part in inner { part <= outer[at] }

  by_position(outer, outer_kgs)
}

proof fn by_position(rounded: [Tonnes], kgs: [Int]) {
  require rounded.size == kgs.size
  claim range_list(0, kgs.size).sum(at => kgs[at]) == kgs.sum()
  claim range_list(0, kgs.size).sum(at => rounded[at].units) == rounded.sum(part => part.units)
}
