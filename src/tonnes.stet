// Turns a finished report in kilograms into the same report in tonnes.
part of reports

import ./rounding { Tonnes }

data InTonnes {
  garbage_t: Tonnes,
  recycling_t: Tonnes,
  recycling_percent: Percent?,
  rejected_t: Tonnes,
  in_review_t: Tonnes,
}

InTonnes is Json { writes_null = true }

fn city_in_tonnes(city: Figures) -> InTonnes {
  InTonnes {
    garbage_t: rounding.nearest(city.garbage_kg),
    recycling_t: rounding.nearest(city.recycling_kg),
    recycling_percent: city.recycling_percent,
    rejected_t: rounding.nearest(city.rejected_kg),
    in_review_t: rounding.nearest(city.in_review_kg),
  }
}

// The parts are rounded together, so that they add up to the city.
fn parts_in_tonnes(parts: [Figures]) -> List<InTonnes> {
  (garbage, rejected) =
    rounding.nested_parts(parts.map(part => part.garbage_kg), parts.map(part => part.rejected_kg))
  recycling = rounding.parts(parts.map(part => part.recycling_kg))
  in_review = rounding.parts(parts.map(part => part.in_review_kg))
  List.filled_by(parts.size, at => InTonnes {
    garbage_t: garbage[at],
    recycling_t: recycling[at],
    recycling_percent: parts[at].recycling_percent,
    rejected_t: rejected[at],
    in_review_t: in_review[at],
  })
}

fn report_in_tonnes(in_kg: Report<Figures>) -> Report<InTonnes> uses nothing {
  rows = in_kg.neighborhoods
  parts = parts_in_tonnes([in_kg.unallocated] + rows.map(row => row.figures.value))
  Report {
    from: in_kg.from,
    to: in_kg.to,
    city: city_in_tonnes(in_kg.city),
    unallocated: parts[0],
    neighborhoods: List.filled_by(rows.size, at => {
      Row { id: rows[at].id, name: rows[at].name, figures: format.Flat(parts[at + 1]) }
    }),
    editions: in_kg.editions,
  }
}

// Each month is rounded by itself.
fn trend_in_tonnes(in_kg: Trend<Figures>) -> Trend<InTonnes> uses nothing {
  rows = in_kg.neighborhoods
  monthly = List.filled_by(in_kg.city.size, at => {
    unallocated = in_kg.unallocated[at].figures.value
    parts_in_tonnes([unallocated] + rows.map(row => row.months[at].figures.value))
  })

  Trend {
    city: with_figures(in_kg.city, at => city_in_tonnes(in_kg.city[at].figures.value)),
    unallocated: with_figures(in_kg.unallocated, at => monthly[at][0]),
    neighborhoods: List.filled_by(rows.size, row => Series {
      id: rows[row].id,
      name: rows[row].name,
      months: with_figures(rows[row].months, at => monthly[at][row + 1]),
    }),
    editions: in_kg.editions,
  }
}

fn with_figures(
  points: [Point<Figures>],
  figures_at: fn(Int) -> InTonnes,
) -> List<Point<InTonnes>> {
  List.filled_by(points.size, at => {
    Point { month: points[at].month, figures: format.Flat(figures_at(at)) }
  })
}
