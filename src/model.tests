// Compares the whole server with a plain model of NOTES.md, after each of a list of actions.
//
// The model has no fit. So it takes the size of each share, the expected weights and whether the
// fit flags a weight from the list of tickets. It works out all else by itself, and uses none of
// the code.
import json { Json }
import server/scenarios { Reply, kill, start }
import ./scenes { send_review, all_pages, City, new_city, weigh, with_server }

with scenarios

table Truck | title: Str {
  t1        | "T1"
  t2        | "T2"
}

type Place = north | south

table Street | title: Str {
  elm        | "Elm St"
  pier       | "Pier Rd"
  new_way    | "New Way"
}

// A few times around the start of February in Chicago, so that ties and edges come up often.
table Time       | at: Str                    | hour: F64 | month: Int {
  too_early      | "2027-01-28T05:00:00Z"     | -97.0     | 1
  four_days_back | "2027-01-28T06:00:00Z"     | -96.0     | 1
  last_moment    | "2027-02-01T05:59:59.999Z" | -0.001    | 1
  midnight       | "2027-02-01T06:00:00Z"     | 0.0       | 2
  noon           | "2027-02-01T18:00:00Z"     | 12.0      | 2
  next_day       | "2027-02-02T18:00:00Z"     | 36.0      | 2
}

table Weight | kg: Int {
  nothing    | 0
  ordinary   | 101
  heavy      | 5000
  huge       | 20_003
}

type Stream = garbage | recycling
type Verdict = accept | set_aside
type Name = old_town | new_town
type Decision = review(Verdict) | void | reject | withdraw

// March hasn't ended.
table Month | number: Int {
  january   | 1
  february  | 2
  march     | 3
}

// A decision's number picks one of the tickets so far. A replacement's may also pick its own id.
type Action =
  | lift(Truck, Time, Street)
  | lift_many(Truck, Time, Street)
  | weigh(Truck, Time, Stream, Weight)
  | replace(u8, Truck, Time, Stream)
  | decide(u8, Decision)
  | map(Street, Place?)
  | name(Place, Name?)  // With none, it deletes the neighborhood.
  | publish(Month, has_note: Bool)
  | crash

data Lift { id: Text, truck: Truck, time: Time, street: Street }

data Ticket {
  truck: Truck,
  time: Time,
  stream: Stream,
  kg: Int,
  replaces: Int? = none,
  is_void: Bool = false,
  is_rejected: Bool = false,
  revision: Int = 1,
  verdict: Verdict? = none,
  last_verdict: Verdict? = none,  // This one doesn't lapse.
  was_on_map: Bool = true,  // Whether all its streets were on the map when it was last reviewed.
}

// An edition is a copy of all that its figures came from, and of the reply that published it.
data Edition { month: Int, was: Model, shown: List<Shown>, reply: Text }

// A ticket's id is its position. The plant rejects a load, whichever ticket that has.
data Model {
  lifts: List<Lift> = [],
  tickets: List<Ticket> = [],
  map: Map<Street, Place>,
  names: Map<Place, Text>,
  rejected_loads: Set<(Truck, Time)> = Set(),
  editions: List<Edition> = [],
}

fn Model.lifts_of(self, ticket: Ticket) -> List<Lift> {
  @lifts.filter(lift => {
    was_emptied = @tickets.any(other => {
      other.truck == lift.truck
        and not other.is_void
        and lift.time.hour <= other.time.hour < ticket.time.hour
    })

    lift.truck == ticket.truck
      and 0.0 <= ticket.time.hour - lift.time.hour <= 96.0
      and not was_emptied
      and not ticket.is_void
  })
}

fn Model.is_on_map(self, ticket: Ticket) -> Bool {
  @lifts_of(ticket).all(lift => @map.has(lift.street))
}

fn Model.may_be_reweighed(self, ticket: Ticket) -> Bool {
  earlier = @tickets.filter(other => {
    other.truck == ticket.truck and not other.is_void and other.time.hour < ticket.time.hour
  })

  previous = earlier.max_by(other => other.time.hour) else return false
  ticket.stream == :garbage
    and not ticket.is_void
    and @lifts_of(ticket).is_empty()
    and previous.is_rejected
    and ticket.time.hour - previous.time.hour <= 96.0
}

fn Model.bins_in(self, ticket: Ticket, place: Place) -> Int {
  @lifts_of(ticket).count(lift => @map.get(lift.street) == place)
}

fn Model.grams_a_liter(self, ticket: Ticket) -> F64 {
  F64(ticket.kg) * 1000.0 / (F64(@lifts_of(ticket).size) * 1100.0)
}

fn Model.is_small(self, ticket: Ticket) -> Bool { @lifts_of(ticket).size * 1100 < 10_000 }

// Which side of its band a ticket is outside, if either.
fn Model.side_of(self, ticket: Ticket, median: Ticket) -> Text? {
  usual_kg = F64(median.kg * @lifts_of(ticket).size) / F64(@lifts_of(median).size)
  if F64(ticket.kg) > 2.0 * usual_kg + 100.0 { return "too_heavy" }
  if F64(ticket.kg) < usual_kg / 2.0 - 100.0 { return "too_light" }
  none
}

// The flag that the median gives a ticket whose weight is judged, if any.
fn Model.band_flag(self, ticket: Ticket) -> Text? {
  loads = @tickets.filter(other => {
    other.time.month == ticket.time.month
      and other.stream == ticket.stream
      and @is_on_map(other)
      and other.verdict != :set_aside
      and not @is_small(other)
      and 5.0 <= @grams_a_liter(other) <= 500.0
  })

  if loads.size < 3 { return none }
  median = loads.sorted_by(load => @grams_a_liter(load))[(loads.size - 1) / 2]
  side = @side_of(ticket, median)
  others = loads.filter(other => other != ticket)
  own_places = Place.all.filter(place => {
    @bins_in(ticket, place) > others.sum(other => @bins_in(other, place))
  })

  is_lone = 2 * own_places.sum(place => @bins_in(ticket, place)) > @lifts_of(ticket).size
  neighbors = others.filter(other => {
    Place.all.any(place => @bins_in(ticket, place) > 0 and @bins_in(other, place) > 0)
  })

  if is_lone or neighbors.all(other => @side_of(other, median) != side) { side } else { none }
}

fn flag_against(expected_kg: Int?, kg: Int) -> Text? {
  expected = F64(try expected_kg)
  if F64(kg) > expected * 3.0 / 2.0 + 100.0 { return "too_heavy" }
  if F64(kg) < expected * 2.0 / 3.0 - 100.0 { return "too_light" }
  none
}

data SentLift is Json { id: Text, at: Text, street: Text, liters: Int = 1100 }

// Takes the action in both the model and the server.
fn Model.act(edit self, city: City, action: Action) {
  held = @tickets.map(ticket => @lifts_of(ticket))
  match action {
    :lift(truck, time, street) => @lift(city, truck, time, street, 1)
    :lift_many(truck, time, street) => @lift(city, truck, time, street, 40)
    :weigh(truck, time, stream, weight) =>
      @post(city, Ticket { truck, time, stream, kg: weight.kg })
    :replace(choice, truck, time, stream) => {
      replaces = Int(choice) % (@tickets.size + 1)
      @post(city, Ticket { truck, time, stream, kg: Weight.ordinary.kg, replaces })
    }
    :decide(choice, decision) => if not @tickets.is_empty() {
      id = Int(choice) % @tickets.size
      if decision is :review(_) { @tickets[id].was_on_map = @is_on_map(@tickets[id]) }
      @tickets[id].decide(city, id, decision)
      @note_rejection(id)
    }
    :map(street, some(place)) => {
      streets = json.object().put("streets", [street.title]).finish()
      status = city.sue.post("/neighborhoods/{place.name}/streets", streets).status()
      expect status == if @names.has(place) { 200 } else { 404 }
      if status == 200 { @map[street] = place }
    }
    :map(street, none) => {
      status = city.sue.delete("/streets/{street.title.percent_encode()}").status()
      expect status == if @map.swap_remove(street) is none { 404 } else { 204 }
    }
    :name(place, name) => @name(city, place, name)
    :publish(month, has_note) => @publish(city, month.number, has_note)
    :crash => {
      kill()
      start([])
    }
  }

  for id, lifts in held {
    if @lifts_of(@tickets[id]) != lifts {
      @tickets[id].revision += 1
      @tickets[id].verdict = none
    }
  }
}

fn Model.name(edit self, city: City, place: Place, name: Name?) {
  path = "/neighborhoods/{place.name}"
  if name is some(new) {
    status = city.sue.put(path, json.object().put("name", new.name).finish()).status()
    expect status == if @names.has(place) { 200 } else { 201 }
    @names[place] = new.name
  } else if @map.any((_, home) => home == place) {
    expect city.sue.delete(path).status() == 409
  } else {
    expect city.sue.delete(path).status()
      == if @names.swap_remove(place) is none { 404 } else { 204 }
  }
}

fn Model.lift(edit self, city: City, truck: Truck, time: Time, street: Street, count: Size) {
  new = List.filled_by(count, i => Lift { id: "{@lifts.size + i}", truck, time, street })
  sent = new.map(lift => SentLift { id: lift.id, at: time.at, street: street.title })
  driver = if truck == :t1 { city.t1 } else { city.t2 }
  expect driver.post("/lifts", json.object().put("lifts", sent).finish()).status() == 200
  @lifts.extend(new)
}

fn Model.post(edit self, city: City, new: Ticket) {
  Ticket { truck, time, stream, kg, replaces, .. } = new
  var is_refused = @tickets.any(it => it.truck == truck and it.time == time and not it.is_void)
  var was_rejected = @rejected_loads.has((truck, time))
  if replaces is some(named) {
    is_refused =
      is_refused or @tickets.get(named)?.is_void != true or @tickets.any(it => it.replaces == named)
    was_rejected = @tickets.get(named)?.is_rejected == true
  }

  id = @tickets.size
  named_id = replaces.map(named => "{named}")
  reply = weigh(city.scale, "{id}", truck.title, time.at, kg, stream.name, named_id)
  expect reply.status() == if is_refused { 409 } else { 201 }
  if is_refused { return }
  @tickets.push(Ticket { ..new, is_rejected: stream == :recycling and was_rejected })
  @note_rejection(id)
}

fn Model.note_rejection(edit self, id: Int) {
  Ticket { truck, time, stream, is_void, is_rejected, .. } = @tickets[id]
  if stream == :recycling and not is_void {
    _ = @rejected_loads.swap_remove((truck, time))
    if is_rejected { @rejected_loads.add((truck, time)) }
  }
}

fn Ticket.decide(edit self, city: City, id: Int, decision: Decision) {
  path = "/tickets/{id}"
  reply = match decision {
    :review(verdict) => send_review(city.sue, "{id}", verdict.name, @revision)
    :void => city.sue.post("{path}/void", `{}`)
    :reject => city.scale.put("{path}/rejection", `{}`)
    :withdraw => city.sue.delete("{path}/rejection")
  }

  is_refused = @is_void or (decision == :reject and @stream == :garbage)
  expect reply.status() == if is_refused { 409 } else { 204 }
  if is_refused { return }
  match decision {
    :review(verdict) => (@verdict, @last_verdict) = (verdict, verdict)
    :void => @is_void = true
    :reject => @is_rejected = true
    :withdraw => @is_rejected = false
  }
}

data Share is Json { neighborhood: Text, kg: Int }

data Shown is Json {
  id: Text,
  net_kg: Int,
  replaces: Text?,
  counted_as: Text,
  status: Text,
  flag: Text?,
  expected_kg: Int?,
  lifts: Int,
  shares: List<Share>,
  revision: Int,
}

data Page is Json { items: List<Shown> }

fn listed(city: City, query: Str) -> List<Shown> {
  all_pages(city.sue, "/tickets?{query}").flat_map(page => json.decode<Page>(page.body).items)
}

fn Model.check_ticket(self, ticket: Ticket, shown: Shown) {
  lifts = @lifts_of(ticket)
  expect (shown.net_kg, shown.lifts, shown.revision) == (ticket.kg, lifts.size, ticket.revision)
  expect shown.counted_as == if ticket.is_rejected { "garbage" } else { ticket.stream.name }
  expect shown.replaces == ticket.replaces.map(named => "{named}")

  places = Place.all.filter(place => {
    ticket.verdict != :set_aside and lifts.any(lift => @map.get(lift.street) == place)
  })

  expect shown.shares.map(share => share.neighborhood).join(" ")
    == places.map(place => place.name).join(" ")
  expect shown.shares.sum(share => share.kg) == if places.is_empty() { 0 } else { ticket.kg }

  grams_a_liter = @grams_a_liter(ticket)
  has_lapsed = ticket.last_verdict == :set_aside and ticket.verdict is none
  otherwise: Text? = if has_lapsed { "lifts_changed" } else { none }
  if not @is_on_map(ticket) {
    expect shown.flag == "unknown_streets"
  } else if @may_be_reweighed(ticket) {
    expect shown.flag == "maybe_reweighed"
  } else if places.is_empty() {
    expect shown.flag is none
  } else if grams_a_liter > 500.0 {
    expect shown.flag == "too_heavy"
  } else if grams_a_liter < 5.0 {
    expect shown.flag == "too_light"
  } else if @is_small(ticket) {
    expect shown.flag == (flag_against(shown.expected_kg, ticket.kg) else otherwise)
  } else if @band_flag(ticket) is some(flag) {
    expect shown.flag == flag
  } else {
    expect shown.flag == otherwise or shown.flag == "too_heavy" or shown.flag == "too_light"
  }

  if ticket.last_verdict == :set_aside { expect shown.status != "allocated" }

  // A supervisor who was shown unknown streets hasn't been shown a wrong weight, nor the reverse.
  is_accepted = ticket.verdict == :accept and ticket.was_on_map == @is_on_map(ticket)
  expect shown.status
    == if ticket.is_void {
      "void"
    } else if places.is_empty() {
      "unallocated"
    } else if shown.flag is not none and not is_accepted {
      "in_review"
    } else {
      "allocated"
    }
}

// Returns how each ticket is shown, in the order of their ids.
fn Model.check_tickets(self, city: City) -> List<Shown> {
  all = listed(city, "limit=100")
  expect all.size == @tickets.size
  by_id = List.filled_by(all.size, id => {
    all.first_where(it => it.id == "{id}") else panic("a ticket isn't listed")
  })

  for id, ticket in @tickets { @check_ticket(ticket, by_id[id]) }
  for status in ["allocated", "in_review", "unallocated", "void"] {
    expect listed(city, "status={status}&limit=2") == all.filter(it => it.status == status)
  }

  for flag in ["unknown_streets", "too_heavy", "too_light", "maybe_reweighed", "lifts_changed"] {
    expect listed(city, "flag={flag}&limit=2") == all.filter(it => it.flag == flag)
  }

  for month in 1..=2 {
    expect listed(city, "month=2027-0{month}&limit=3") == all.filter(it => {
      @tickets[by_id.find(it) else panic("it's listed")].time.month == month
    })
  }

  by_id
}

data Figures is Json {
  garbage_kg: Int = 0,
  recycling_kg: Int = 0,
  rejected_kg: Int = 0,
  in_review_kg: Int = 0,
}

// What a report has figures for.
type Part = city | unallocated | neighborhood(Place)

fn Model.figures(self, shown: [Shown], months: [Int], part: Part) -> Figures {
  var sums = Figures {}
  for id, ticket in @tickets {
    if ticket.is_void or not months.has(ticket.time.month) { continue }
    kg = match part {
      :city => ticket.kg
      :unallocated => if shown[id].shares.is_empty() { ticket.kg } else { 0 }
      :neighborhood(place) =>
        shown[id].shares.first_where(it => it.neighborhood == place.name)?.kg else 0
    }

    if ticket.stream == :recycling and not ticket.is_rejected {
      sums.recycling_kg += kg
    } else {
      sums.garbage_kg += kg
    }

    if ticket.is_rejected { sums.rejected_kg += kg }
    if shown[id].status == "in_review" { sums.in_review_kg += kg }
  }

  sums
}

fn expect_figures(reply: Reply, path: Str, figures: Figures) {
  expect json.decode<Figures>(reply.json_at(path)) == figures
  percent = reply.json_at("{path}.recycling_percent")
  whole = F64(figures.garbage_kg + figures.recycling_kg)
  expect (percent == "null") == (whole == 0.0)
  if percent.to_float() is some(rate) {
    expect (rate - 100.0 * F64(figures.recycling_kg) / whole).abs() < 0.050_001
  }
}

fn Figures.plus(self, other: Figures, times: Int = 1) -> Figures {
  Figures {
    garbage_kg: @garbage_kg + times * other.garbage_kg,
    recycling_kg: @recycling_kg + times * other.recycling_kg,
    rejected_kg: @rejected_kg + times * other.rejected_kg,
    in_review_kg: @in_review_kg + times * other.in_review_kg,
  }
}

const parts: List<Part> = [:city, :unallocated, :neighborhood(:north), :neighborhood(:south)]

// In order of time, and then of id as text.
fn Model.ids_in(self, month: Int) -> List<Int> {
  ids = List.filled_by(@tickets.size, id => id).filter(id => @tickets[id].time.month == month)
  ids.sorted_by(id => (@tickets[id].time.hour, "{id}"))
}

fn Model.editions_of(self, month: Int) -> List<Edition> {
  @editions.filter(it => it.month == month)
}

fn Edition.figures(self, part: Part) -> Figures { @was.figures(@shown, [@month], part) }

fn Model.is_outdated(self, shown: [Shown], month: Int) -> Bool {
  @editions_of(month).last() is some(edition)
    and parts.any(part => @figures(shown, [month], part) != edition.figures(part))
}

// Checks that a reply has just these neighborhoods, and returns where each of its parts is.
fn paths_in(reply: Reply, names: Map<Place, Text>) -> List<(Part, Text)> {
  var paths: List<(Part, Text)> = [(:city, "city"), (:unallocated, "unallocated")]
  expect reply.int_at("neighborhoods.size") == names.size
  for i, place in Place.all.filter(place => names.has(place)) {
    expect reply.text_at("neighborhoods.{i}.id") == place.name
    expect names.get(place) == reply.text_at("neighborhoods.{i}.name")
    paths.push((:neighborhood(place), "neighborhoods.{i}"))
  }

  paths
}

fn Model.publish(edit self, city: City, month: Int, has_note: Bool) {
  shown = @check_tickets(city)
  number = @editions_of(month).size + 1
  tickets = @ids_in(month).map(id => @tickets[id])
  reply =
    city.sue.post("/months/2027-0{month}/editions", if has_note { `{"note":"x"}` } else { `{}` })
  if month == 3 {
    expect reply.status() == 409 and reply.text_at("error") == "not_over"
  } else if @ids_in(month).any(id => shown[id].status == "in_review") {
    expect reply.status() == 409 and reply.text_at("error") == "in_review"
  } else if tickets.any(ticket => @may_be_reweighed(ticket) and ticket.verdict is none) {
    expect reply.status() == 409 and reply.text_at("error") == "maybe_reweighed"
  } else if number > 1 and not @is_outdated(shown, month) {
    expect reply.status() == 409 and reply.text_at("error") == "unchanged"
  } else if number > 1 and not has_note {
    expect reply.status() == 400
  } else {
    expect reply.status() == 201 and reply.int_at("edition") == number
    for (part, path) in paths_in(reply, @names) {
      expect_figures(reply, path, @figures(shown, [month], part))
    }

    @editions.push(Edition { month, was: Model { ..self, editions: [] }, shown, reply: reply.body })
  }
}

fn series_at(part: Part, path: Str) -> Text {
  if part is :neighborhood(_) { "{path}.months" } else { path }
}

data Tonnes is Json { garbage_t: F64, recycling_t: F64, rejected_t: F64, in_review_t: F64 }

// Compares a reply in tonnes with the one in kilograms. The city's path is the first.
fn expect_tonnes(reply: Reply, in_kg: Reply, paths: [Text]) {
  var unaccounted = [0; 4]
  for i, path in paths {
    kg = json.decode<Figures>(in_kg.json_at(path))
    shown = json.decode<Tonnes>(reply.json_at(path))
    pairs = [
      (shown.garbage_t, kg.garbage_kg),
      (shown.recycling_t, kg.recycling_kg),
      (shown.rejected_t, kg.rejected_kg),
      (shown.in_review_t, kg.in_review_kg),
    ]

    for figure, (tonnes, exact_kg) in pairs {
      shown_kg = (tonnes * 1000.0).round().to_int() else panic("it's a weight")
      expect shown_kg % 100 == 0 and (shown_kg - exact_kg).abs() < 100
      if i == 0 { expect -50 < shown_kg - exact_kg <= 50 }
      unaccounted[figure] += if i == 0 { shown_kg } else { -shown_kg }
    }

    expect shown.rejected_t <= shown.garbage_t
    expect reply.json_at("{path}.recycling_percent") == in_kg.json_at("{path}.recycling_percent")
  }

  expect unaccounted == [0; 4]
}

data Used is Json { month: Text, edition: Int, outdated: Bool }

fn Model.check_reports(self, city: City, shown: [Shown], live: Bool) {
  latest = [1, 2].filter_map(month => if live { none } else { @editions_of(month).last() })
  var names = copy @names
  for place in Place.all.filter(place => not @names.has(place)) {
    if latest.last_where(it => it.figures(:neighborhood(place)) != Figures {}) is some(edition) {
      names[place] = edition.was.names.get(place) else panic("it had a street then")
    }
  }

  query = "from=2027-01&to=2027-02{if live { "&live=true" } else { "" }}"
  trend = city.sue.get("/reports/trend?{query}")
  both_months = city.sue.get("/reports/tonnage?{query}")
  paths = paths_in(both_months, names)
  for (part, path) in paths {
    series = series_at(part, path)
    monthly = [1, 2].map(month => {
      latest.first_where(it => it.month == month).map(it => it.figures(part))
        else @figures(shown, [month], part)
    })

    expect_figures(both_months, path, monthly[0].plus(monthly[1]))
    expect_figures(trend, "{series}.0", monthly[0])
    expect_figures(trend, "{series}.1", monthly[1])
  }

  trend_t = city.sue.get("/reports/trend?{query}&unit=tonnes")
  both_months_t = city.sue.get("/reports/tonnage?{query}&unit=tonnes")
  expect_tonnes(both_months_t, both_months, paths.map(((_, path)) => path))
  for at in 0..2 {
    expect_tonnes(trend_t, trend, paths.map(((part, path)) => "{series_at(part, path)}.{at}"))
  }

  used = latest.map(it => Used {
    month: "2027-0{it.month}",
    edition: @editions_of(it.month).size,
    outdated: @is_outdated(shown, it.month),
  })

  for reply in [trend, both_months, trend_t, both_months_t] {
    expect paths_in(reply, names) == paths
    expect reply.json_at("editions") == json.encode(used)
  }
}

// All of the model's bins are of one size.
fn Model.shared_by(self, ticket: Ticket) -> List<Int> {
  Place.all.map(place => if ticket.verdict == :set_aside { 0 } else { @bins_in(ticket, place) })
}

fn Model.change_since(self, was: Model, id: Int) -> Text? {
  now = @tickets[id]
  if id >= was.tickets.size or was.tickets[id].is_void {
    return if now.is_void { none } else { "added" }
  }

  then = was.tickets[id]
  if now.is_void { return "voided" }
  if now.is_rejected != then.is_rejected { return "rejection" }
  if @lifts_of(now).size != was.lifts_of(then).size { return "bins" }
  if @shared_by(now) != was.shared_by(then) { return "bins" }
  none
}

data Changed is Json { id: Text, change: Text }

fn Model.check_month(self, city: City, shown: [Shown], month: Int) {
  path = "/months/2027-0{month}"
  (editions, reply) = (@editions_of(month), city.sue.get(path))
  expect reply.json_at("outdated") == "{@is_outdated(shown, month)}"
  expect reply.int_at("editions.size") == editions.size
  for i, edition in editions {
    expect city.sue.get("{path}/editions/{i + 1}").body == edition.reply
  }

  changes = city.sue.get("{path}/changes").json_at("items")
  latest = editions.last() else {
    expect reply.json_at("difference") == "null" and changes == "[]"
    return
  }

  var rows = 0
  for part in parts {
    difference = @figures(shown, [month], part).plus(latest.figures(part), times: -1)
    var at = if part == :city { "difference.city" } else { "difference.unallocated" }
    if part is :neighborhood(place) {
      if difference == Figures {} { continue }
      at = "difference.neighborhoods.{rows}"
      expect reply.text_at("{at}.id") == place.name
      rows += 1
    }

    expect json.decode<Figures>(reply.json_at(at)) == difference
  }

  expect reply.int_at("difference.neighborhoods.size") == rows
  expect changes == json.encode(@ids_in(month).filter_map(id => {
    @change_since(latest.was, id).map(change => Changed { id: "{id}", change })
  }))
}

type Actions = List<Action> where it.size <= 24

fn run(actions: [Action]) {
  with_server(() => {
    city = new_city()
    expect city.sue.delete("/streets/Oak%20St").status() == 204  // The model has no such street.
    var model = Model {
      map: Map.of_pairs([(Street.elm, Place.north), (:pier, :south)]),
      names: Map.of_pairs([(Place.north, "North End"), (:south, "South Shore")]),
    }

    for action in actions {
      model.act(city, action)
      shown = model.check_tickets(city)
      model.check_reports(city, shown, live: false)
      if model.editions.is_empty() { continue }
      model.check_reports(city, shown, live: true)
      for month in 1..=2 { model.check_month(city, shown, month) }
    }
  })
}

// Leaves a load of each status, and two in review. Generated actions go on from here, since a short
// list of them would seldom get as far.
const opening: List<Action> = [
  :lift(:t1, :four_days_back, :elm),
  :lift(:t1, :last_moment, :pier),
  :weigh(:t1, :last_moment, :recycling, :ordinary),
  :weigh(:t1, :noon, :garbage, :huge),
  :lift(:t1, :midnight, :elm),
  :lift(:t1, :noon, :pier),
  :weigh(:t2, :midnight, :recycling, :ordinary),
  :lift(:t2, :noon, :elm),
  :lift(:t2, :noon, :new_way),
  :weigh(:t2, :noon, :garbage, :nothing),
  :decide(3, :void),
  :weigh(:t2, :next_day, :recycling, :ordinary),
  :decide(4, :reject),
]

test "the server agrees with a plain model" (actions: Actions) {
  set_time_limit(120s)
  run(opening + actions)
}

// Ticket 1 is far too heavy, and has a bin on Pier Rd.
const reviews_and_map_changes: List<Action> = [
  :decide(1, :review(:accept)),
  :decide(1, :review(:set_aside)),
  :map(:pier, none),
  :map(:pier, :north),
]

test "it agrees for reviews and changes to the map, in any order" {
  set_time_limit(120s)
  run(opening + List.filled_by(3, _ => each(reviews_and_map_changes)))
}

// Ticket 0 is an ordinary load, either small or not. Each of these changes its lifts, or might.
const changes_to_a_reviewed_load: List<Action> = [
  :lift(:t1, :noon, :pier),
  :lift(:t1, :noon, :new_way),
  :map(:new_way, :south),
  :map(:elm, none),
  :weigh(:t1, :midnight, :garbage, :ordinary),
  :decide(0, :review(:accept)),
  :decide(0, :review(:set_aside)),
  :decide(0, :void),
]

test "it agrees on whatever follows a set_aside" {
  set_time_limit(120s)
  load: List<Action> = each(
    [Action.lift(:t1, :midnight, :elm), :weigh(:t1, :noon, :garbage, :ordinary)],
    [:lift_many(:t1, :midnight, :elm), :weigh(:t1, :noon, :garbage, :heavy)],
  )

  changes = List.filled_by(2, _ => each(changes_to_a_reviewed_load))
  run(load + [:decide(0, :review(:set_aside))] + changes + [:publish(:february, false)])
}

// Ticket 4 is rejected, and each replacement is then the last ticket.
test "it agrees however often a rejected load's ticket is replaced" {
  set_time_limit(120s)
  var actions = copy opening
  for id in 4..6 {
    actions.push(:decide(u8(id), :void))
    actions.push(:weigh(:t2, :next_day, each(Stream.all), :huge))
    actions.push(:decide(u8(id + 1), each(Decision.reject, :withdraw, :review(:accept))))
  }

  // Another truck's load at that time, and this one's at another, were never rejected.
  run(
    actions
      + [:weigh(:t1, :next_day, :recycling, :huge), :weigh(:t2, :too_early, :recycling, :huge)]
  )
}

// Each replacement of the rejected ticket 4 mends its time, its truck, its stream or none of them.
// The last ticket names none, and has the truck and time that 4 had.
test "it agrees for a chain of tickets that name the one they replace" {
  set_time_limit(120s)
  var actions = copy opening
  for id in 4..6 {
    (truck, time, stream) = each(
      (Truck.t2, Time.next_day, Stream.recycling),
      (:t2, :noon, :recycling),
      (:t1, :next_day, :recycling),
      (:t2, :next_day, :garbage),
    )

    actions.push(:decide(u8(id), :void))
    actions.push(:replace(u8(id), truck, time, stream))
    if id == 4 and each(false, true) { actions.push(:decide(5, :withdraw)) }
  }

  run(actions + [:decide(6, :void), :weigh(:t2, :next_day, :recycling, :ordinary)])
}

// Ticket 1 is weighed 96 hours after the rejected ticket 0, and in the next month.
const second_weighing: List<Action> = [
  :weigh(:t1, :four_days_back, :recycling, :ordinary),
  :weigh(:t1, :midnight, :garbage, :ordinary),
  :decide(0, :reject),
]

const changes_to_a_second_weighing: List<Action> = [
  :decide(0, :withdraw),
  :decide(0, :void),
  :decide(1, :void),
  :decide(1, :review(:accept)),
  :decide(2, :void),
  :lift(:t1, :midnight, :new_way),
  :weigh(:t1, :last_moment, :garbage, :ordinary),
  :weigh(:t1, :last_moment, :recycling, :ordinary),
  :weigh(:t2, :last_moment, :garbage, :ordinary),
  :replace(0, :t1, :too_early, :recycling),
  :replace(0, :t1, :last_moment, :recycling),
]

test "it agrees on what may be a second weighing, whatever happens around it" {
  set_time_limit(120s)
  changes = List.filled_by(2, _ => each(changes_to_a_second_weighing))
  run(second_weighing + changes + [:publish(:january, false), :publish(:february, false)])
}

// The lift is ticket 1's until another ticket takes it.
test "it agrees that a second weighing needs another review once its lifts have changed" {
  run(
    second_weighing + [
      :decide(1, :review(each(Verdict.all))),
      :lift(:t1, :last_moment, :elm),
      :weigh(:t1, :last_moment, :recycling, :ordinary),
      :decide(2, :reject),
      :publish(:february, false),
      :decide(1, :review(each(Verdict.all))),
      :publish(:february, false),
    ]
  )
}

// Ticket 2 is south's only load, and much heavier or lighter than the two in north. Ticket 3 is in
// south too, but vouches for it only if it's of the same month and stream, its weight is judged,
// and it's as odd.
test "it agrees on a lone load, whatever else was lifted in its neighborhood" {
  set_time_limit(120s)
  (usual, odd) = each((Weight.heavy, Weight.huge), (:huge, :heavy))
  (time, stream, weight) = each(
    (Time.noon, Stream.garbage, odd),
    (Time.last_moment, Stream.garbage, odd),
    (Time.noon, Stream.recycling, odd),
    (:noon, :garbage, :ordinary),
    (Time.noon, Stream.garbage, usual),
  )

  last = each(
    Action.decide(3, :review(:accept)),
    :decide(3, :review(:set_aside)),
    :decide(3, :void),
    :lift(:t2, time, :new_way),
  )

  run([
    :lift_many(:t1, :midnight, :elm),
    :weigh(:t1, :midnight, :garbage, usual),
    :lift_many(:t1, :noon, :elm),
    :weigh(:t1, :noon, :garbage, usual),
    :lift_many(:t1, :next_day, :pier),
    :weigh(:t1, :next_day, :garbage, odd),
    :lift_many(:t2, time, :pier),
    :weigh(:t2, time, stream, weight),
    last,
  ])
}

// Tickets 1 and 4 are those in review, and both are in February.
const first_editions: List<Action> = [
  :publish(:january, false),
  :publish(:february, false),
  :decide(1, :review(:accept)),
  :decide(4, :review(:accept)),
  :name(:south, :old_town),
  :publish(:february, false),
]

test "it agrees on whatever follows the publishing of both months" (actions: Actions) {
  set_time_limit(120s)
  run(opening + first_editions + actions)
}

const changes_after_publishing: List<List<Action>> = [
  [:decide(0, :reject)],
  [:decide(0, :void), :replace(0, :t1, :midnight, :recycling)],
  [:decide(4, :review(:set_aside))],
  [:weigh(:t1, :midnight, :garbage, :nothing)],
  [:map(:new_way, :north)],
  [:map(:pier, :north), :name(:south, none)],
  [:name(:south, :new_town)],
]

test "it agrees for changes before and after a second edition" {
  set_time_limit(120s)
  again: List<Action> = [
    :publish(:january, false),
    :publish(:january, true),
    :publish(:february, true),
  ]
  run(
    opening
      + first_editions
      + each(changes_after_publishing)
      + again
      + each(changes_after_publishing)
  )
}

test "it agrees when north is deleted, whether or not an edition charges it" {
  published = each(first_editions, List<Action>())
  run(opening + published + [:map(:elm, none), :name(:north, none), :name(:north, :new_town)])
}
