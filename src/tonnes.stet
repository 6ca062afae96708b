// Turns a finished report in kilograms into the same report in tonnes.
part of reports

import ./rounding { Tonnes }

data InTonnes {
  garbage_t: Tonnes,
  recycling_t: Tonnes,
  recycling_percent: Percent?,
  rejected_t: Tonnes,
  in_review_t: Tonnes,
}

InTonnes is Json { writes_null = true }

spec fn InTonnes.tenths(self, figure: Figure) -> Int {
  match figure {
    :garbage => @garbage_t.units
    :recycling => @recycling_t.units
    :rejected => @rejected_t.units
    :in_review => @in_review_t.units
  }
}

spec fn InTonnes.are_nearest_to(self, in_kg: Figures) -> Bool {
  @recycling_percent == in_kg.recycling_percent
    and every figure: Figure { rounding.is_nearest(@tenths(figure), in_kg.kg(figure)) }
}

spec fn InTonnes.are_close_to(self, in_kg: Figures) -> Bool {
  @recycling_percent == in_kg.recycling_percent
    and every figure: Figure { rounding.is_close(@tenths(figure), in_kg.kg(figure)) }
}

fn city_in_tonnes(city: Figures) -> InTonnes {
  claim result.are_nearest_to(city)

  InTonnes {
    garbage_t: rounding.nearest(city.garbage_kg),
    recycling_t: rounding.nearest(city.recycling_kg),
    recycling_percent: city.recycling_percent,
    rejected_t: rounding.nearest(city.rejected_kg),
    in_review_t: rounding.nearest(city.in_review_kg),
  }
}

spec fn have_nearest_sums(shown: [InTonnes], parts: [Figures]) -> Bool {
  opaque
  every figure: Figure {
    rounding.is_nearest(shown.sum(part => part.tenths(figure)), parts.sum(part => part.kg(figure)))
  }
}

// The parts are rounded together, so that they add up to the city.
fn parts_in_tonnes(parts: [Figures]) -> List<InTonnes> {
  claim result.size == parts.size
  claim every at, part in parts { result[at].are_close_to(part) }
  claim have_nearest_sums(result, parts)
  claim if every part in parts { part.rejected_kg <= part.garbage_kg } {
    every part in result { part.rejected_t <= part.garbage_t }
  }

  (garbage, rejected) =
    rounding.nested_parts(parts.map(part => part.garbage_kg), parts.map(part => part.rejected_kg))
  recycling = rounding.parts(parts.map(part => part.recycling_kg))
  in_review = rounding.parts(parts.map(part => part.in_review_kg))
  shown = List.filled_by(parts.size, at => InTonnes {
    garbage_t: garbage[at],
    recycling_t: recycling[at],
    recycling_percent: parts[at].recycling_percent,
    rejected_t: rejected[at],
    in_review_t: in_review[at],
  })

  prove shown.map(part => part.garbage_t) == garbage
  prove rounding.is_nearest(
    shown.sum(part => part.tenths(:garbage)),
    parts.sum(part => part.kg(:garbage)),
  )
  prove shown.map(part => part.recycling_t) == recycling
  prove rounding.is_nearest(
    shown.sum(part => part.tenths(:recycling)),
    parts.sum(part => part.kg(:recycling)),
  )
  prove shown.map(part => part.rejected_t) == rejected
  prove rounding.is_nearest(
    shown.sum(part => part.tenths(:rejected)),
    parts.sum(part => part.kg(:rejected)),
  )
  prove shown.map(part => part.in_review_t) == in_review
  prove rounding.is_nearest(
    shown.sum(part => part.tenths(:in_review)),
    parts.sum(part => part.kg(:in_review)),
  )
  shown
}

fn report_in_tonnes(in_kg: Report<Figures>) -> Report<InTonnes> uses nothing {
  claim (result.from, result.to, result.editions) == (in_kg.from, in_kg.to, in_kg.editions)
  claim result.city.are_nearest_to(in_kg.city)
  claim result.unallocated.are_close_to(in_kg.unallocated)
  claim result.neighborhoods.size == in_kg.neighborhoods.size
  claim every at, row in in_kg.neighborhoods {
    shown = result.neighborhoods[at]
    shown.id == row.id
      and shown.name == row.name
      and shown.figures.value.are_close_to(row.figures.value)
  }

  // If the kilograms add up, so do the tonnes.
  claim every figure: Figure {
    if in_kg.city.kg(figure)
        == in_kg.unallocated.kg(figure)
          + in_kg.neighborhoods.sum(row => row.figures.value.kg(figure)) {
      result.city.tenths(figure)
        == result.unallocated.tenths(figure)
          + result.neighborhoods.sum(row => row.figures.value.tenths(figure))
    }
  }

  rows = in_kg.neighborhoods
  parts = parts_in_tonnes([in_kg.unallocated] + rows.map(row => row.figures.value))
  converted = Report {
    from: in_kg.from,
    to: in_kg.to,
    city: city_in_tonnes(in_kg.city),
    unallocated: parts[0],
    neighborhoods: List.filled_by(rows.size, at => {
      Row { id: rows[at].id, name: rows[at].name, figures: format.Flat(parts[at + 1]) }
    }),
    editions: in_kg.editions,
  }

  prove parts == [converted.unallocated] + converted.neighborhoods.map(row => row.figures.value)
  converted
}

spec fn follows(shown: [Point<InTonnes>], in_kg: [Point<Figures>]) -> Bool {
  shown.size == in_kg.size and every at, point in in_kg {
    shown[at].month == point.month and shown[at].figures.value.are_close_to(point.figures.value)
  }
}

spec fn tenths_at(points: [Point<InTonnes>], at: Int, figure: Figure) -> Int {
  if points.get(at) is some(point) { point.figures.value.tenths(figure) } else { 0 }
}

spec fn tonnes_add_up(shown: Trend<InTonnes>, at: Int) -> Bool {
  opaque
  every figure: Figure {
    tenths_at(shown.city, at, figure)
      == tenths_at(shown.unallocated, at, figure)
        + shown.neighborhoods.sum(row => tenths_at(row.months, at, figure))
  }
}

// Each month is rounded by itself.
fn trend_in_tonnes(in_kg: Trend<Figures>) -> Trend<InTonnes> uses nothing {
  claim result.editions == in_kg.editions
  claim follows(result.city, in_kg.city) and follows(result.unallocated, in_kg.unallocated)
  claim every at, point in in_kg.city {
    result.city[at].figures.value.are_nearest_to(point.figures.value)
  }

  claim result.neighborhoods.size == in_kg.neighborhoods.size
  claim every at, row in in_kg.neighborhoods {
    shown = result.neighborhoods[at]
    shown.id == row.id and shown.name == row.name and follows(shown.months, row.months)
  }

  // If a month's kilograms add up, so do its tonnes.
  claim every at in 0..in_kg.city.size {
    if adds_up(in_kg, at) { tonnes_add_up(result, at) }
  }

  rows = in_kg.neighborhoods
  monthly = List.filled_by(in_kg.city.size, at => {
    unallocated = in_kg.unallocated[at].figures.value
    parts_in_tonnes([unallocated] + rows.map(row => row.months[at].figures.value))
  })

  converted = Trend {
    city: with_figures(in_kg.city, at => city_in_tonnes(in_kg.city[at].figures.value)),
    unallocated: with_figures(in_kg.unallocated, at => monthly[at][0]),
    neighborhoods: List.filled_by(rows.size, row => Series {
      id: rows[row].id,
      name: rows[row].name,
      months: with_figures(rows[row].months, at => monthly[at][row + 1]),
    }),
    editions: in_kg.editions,
  }

  prove every at, parts in monthly {
    if adds_up(in_kg, at) { tonnes_add_up(converted, at) }
  } by {
    month_adds_up_in_tonnes(in_kg, converted, at, parts)
  }

  converted
}

fn with_figures(
  points: [Point<Figures>],
  figures_at: fn(Int) -> InTonnes,
) -> List<Point<InTonnes>> {
  List.filled_by(points.size, at => {
    Point { month: points[at].month, figures: format.Flat(figures_at(at)) }
  })
}

proof fn month_adds_up_in_tonnes(
  in_kg: Trend<Figures>,
  shown: Trend<InTonnes>,
  at: Int,
  parts: [InTonnes],
) {
  require adds_up(in_kg, at), has_month(in_kg, at), has_month(shown, at)
  require shown.city[at].figures.value.are_nearest_to(in_kg.city[at].figures.value)
  require parts
    == [shown.unallocated[at].figures.value]
      + shown.neighborhoods.map(row => row.months[at].figures.value)
  require have_nearest_sums(
    parts,
    [in_kg.unallocated[at].figures.value]
      + in_kg.neighborhoods.map(row => row.months[at].figures.value),
  )

  claim tonnes_add_up(shown, at)

  prove every figure: Figure {
    parts.sum(part => part.tenths(figure))
      == tenths_at(shown.unallocated, at, figure)
        + shown.neighborhoods.sum(row => tenths_at(row.months, at, figure))
  }
}

spec fn has_month<F>(shown: Trend<F>, at: Int) -> Bool {
  0 <= at < shown.city.size
    and at < shown.unallocated.size
    and every row in shown.neighborhoods { at < row.months.size }
}
