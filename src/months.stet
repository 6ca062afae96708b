// Picks the tickets that count in a month's figures.
part of state

// The ids are in order of time, and then of id.
pub fn State.tickets_in(self, city: Calendar, month: Month) -> List<Text> {
  // It has just the tickets that the index finds for the month, and none twice.
  claim any weighed_between<store.OnDisk>(_, start, end) returned found {
    start == city.start(month)
      and end == city.end(month)
      and every id: Text { result.has(id) == found.has(id) }
  }

  claim result.all_distinct(id => id)

  Set.of(weighed_between(@tickets, city.start(month), city.end(month))).keys()
}

fn weighed_between<In: store.Place<Ticket>>(
  tickets: store.Table<Text, Ticket, In, TicketIndexes>,
  start: Moment,
  end: Moment,
) -> List<Text> {
  tickets.all_by(it => it.time).from(start).before(end).keys()
}

// A proof can't see into an index on disk, so those below are about the same table in memory.
type TicketsInMemory = store.Table<Text, Ticket, store.InMemory, TicketIndexes>

// The index finds a ticket for the month that it was weighed in, and for no other.
pub proof fn each_ticket_is_in_one_month(
  tickets: TicketsInMemory,
  city: Calendar,
  id: Text,
  month: Month,
) {
  claim if tickets.row(id) is some(ticket) and city.month_of(ticket.weighing.at) returns own {
    weighed_between(tickets, city.start(month), city.end(month)).has(id) == (month == own)
  }

  finds_by_time(tickets, city.start(month), city.end(month))
}

proof fn finds_by_time(tickets: TicketsInMemory, start: Moment, end: Moment) {
  claim every id in weighed_between(tickets, start, end) {
    tickets.row(id) is some(ticket) and start <= ticket.weighing.at < end
  }

  claim every id: Text {
    if tickets.row(id) is some(ticket) and start <= ticket.weighing.at < end {
      weighed_between(tickets, start, end).has(id)
    }
  }
}
