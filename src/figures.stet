// How totals are shown, in a report and in an edition.
import format
import json { Json }
import ./tonnage { Figure, Percent, Totals }

pub data Figures {
  garbage_kg: Int,
  recycling_kg: Int,
  recycling_percent: Percent?,
  rejected_kg: Int,
  in_review_kg: Int,
}

pub Figures is Json { writes_null = true }

pub spec fn Figures.kg(self, figure: Figure) -> Int {
  match figure {
    :garbage => @garbage_kg
    :recycling => @recycling_kg
    :rejected => @rejected_kg
    :in_review => @in_review_kg
  }
}

pub spec fn Figures.are_of(self, totals: Totals) -> Bool {
  tonnage.is_rate_of(@recycling_percent, totals)
    and every figure: Figure { @kg(figure) == totals.kg(figure) }
}

pub fn of(totals: Totals) -> Figures {
  claim result.are_of(totals)

  Totals { garbage_kg, recycling_kg, rejected_kg, in_review_kg } = totals
  Figures {
    garbage_kg,
    recycling_kg,
    recycling_percent: totals.recycling_percent(),
    rejected_kg,
    in_review_kg,
  }
}

// F is the figures, in kilograms or in tonnes.
pub data Row<F> { id: Text, name: Text, figures: format.Flat<F> }

pub Row<F: Json> is Json
