// Picks the neighborhoods that a report has a row for, and the name that each goes by.
import ./state { State }
import ./tallies { has_a_name_for_all, Tally }
import ./tonnage { Tonnage }

pub data RowName { id: Text, name: Text }

// Whether these rows account for all that's allocated.
pub spec fn has_a_row_for_all(rows: [RowName], sums: Tonnage) -> Bool {
  opaque
  rows.map(row => row.id).all_distinct(id => id)
    and every id, _ in sums.neighborhoods { rows.map(row => row.id).has(id) }
}

// A report's rows, in order of id: today's neighborhoods, and the deleted ones that it charges.
pub fn names_of_rows(state: State, tallies: [Tally]) -> List<RowName> {
  claim every tally in tallies {
    if has_a_name_for_all(state, tally) { has_a_row_for_all(result, tally.sums) }
  }

  var names = Map<Text, Text>()
  for at, tally in tallies {
    invariant every done in tallies[..at] {
      every id, _ in done.names { names.has(id) }
    }

    put_all(edit names, tally.names)
  }

  today = state.neighborhoods.all().to_list()
  for at, (id, neighborhood) in today {
    invariant every done in tallies {
      every known, _ in done.names { names.has(known) }
    }

    invariant every (known, _) in today[..at] { names.has(known) }

    names[id] = neighborhood.name
  }

  in_order(names)
}

fn put_all(edit names: Map<Text, Text>, later: Map<Text, Text>) {
  claim every id: Text { names.has(id) == ((old names).has(id) or later.has(id)) }

  for id, name in later { names[id] = name }
}

fn in_order(names: Map<Text, Text>) -> List<RowName> {
  claim result.map(row => row.id).all_distinct(id => id)
  claim every id, _ in names { result.map(row => row.id).has(id) }

  names.keys().sorted().map(id => RowName { id, name: names.get(id) else panic("it's a key") })
}
