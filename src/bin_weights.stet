// Shows the bin weights that were fitted to a month's loads.
import json { Json }
import server/http { Request, Response }
import server/verbs { Verbs }
import ./access { Official }
import ./calendar { Month }
import ./fit { Weights }
import ./loads
import ./slow_routes

pub fn add_routes(edit router: http.Router<Text>) {
  router.with(slow_routes.options, group => group.read("GET /reports/bin-weights", show))
}

data OneMonth is http.Query { month: Month? }
data BinWeight is Json { neighborhood: Text, liters: Int, grams: Int }

// `loads` is how many loads the weights were fitted to.
data StreamWeights is Json { loads: Int, bins: List<BinWeight> }
data BinWeights is Json { month: Month, garbage: StreamWeights, recycling: StreamWeights }

fn show(_: Official, request: Request, wanted: OneMonth) -> Response {
  city = calendar.given()
  month = wanted.month else city.month_of(Clock.now())
  slow_routes.reply(request, state => {
    settled = loads.settle_month(state, city, month)
    BinWeights {
      month,
      garbage: listed(settled.garbage.weights),
      recycling: listed(settled.recycling.weights),
    }
  })
}

fn listed(weights: Weights) -> StreamWeights {
  bins = weights.fitted_bins().map(((neighborhood, liters)) => {
    BinWeight { neighborhood, liters, grams: weights.grams(neighborhood, liters) }
  })

  StreamWeights { loads: weights.loads, bins }
}
