// The stored data, and the rules that every change to it follows.
part months

import error
import json { Json }
import unicode
import server/saved_state { Tx }
import server/store
import ./access { Role }
import ./calendar { Calendar, Month }
import ./recount
import ./tonnage { Totals }

// The name of a truck, a ticket, a lift, a neighborhood or a key's holder. It's safe in a path.
pub type Id = Text where is_id(it), "must be 1 to 64 letters, digits, dashes or underscores"

fn is_id(text: Str) -> Bool {
  1 <= text.size <= 64 and text.bytes.all(b => b.is_letter() or b.is_digit() or b is '-' | '_')
}

// Only the hash of a key's token is kept.
pub data Key { role: Role, name: Id, hash: Text }
pub data KeyIndexes { hash: store.Index<Text> }

KeyIndexes is store.Indexes<Text, Key> {
  fn add_keys(edit self, _id: Text, key: Key) { @hash.add_unique(key.hash) }
}

// The name of a street or a neighborhood, as people write it.
pub type Name = Text
  where it.size <= 200 and not unicode.trim(it).is_empty(), "must be 1 to 200 bytes, and not blank"

// What a street is found by, so that "Elm  St" and "ELM ST" are one street.
pub fn street_key(name: Str) -> Text { unicode.name_key(name).words().list().join(" ") }

pub data Neighborhood { name: Name }
pub data Street { name: Name, neighborhood: Id }
pub data StreetIndexes { neighborhood: store.Index<Text> }

StreetIndexes is store.Indexes<Text, Street> {
  fn add_keys(edit self, _key: Text, street: Street) { @neighborhood.add(street.neighborhood) }
}

// From a kitchen caddy to a roll-off container.
pub type Liters = Int where 1 <= it <= 50_000

// A bin that was lifted. `street` is a street_key, which may not be on the map yet.
pub data Bin { street: Text, liters: Liters }

// A lift's truck, its time, and the id that tells it from another bin lifted at the same time.
pub type LiftKey = (Text, Moment, Text)

pub type Stream = garbage | recycling
pub Stream is Json

pub type Kg = Int where 0 <= it <= 200_000

// What the scale house says about one load.
pub data Weighing { truck: Id, at: Moment, stream: Stream, loaded_kg: Kg, empty_kg: Kg }
  where empty_kg <= loaded_kg

pub fn Weighing.net_kg(self) -> Kg { @loaded_kg - @empty_kg }

pub type LiftCount = Int where it >= 1

pub type Note = Text where it.size <= 1000

// Who said something about a ticket, when, and why.
pub data Remark { by: Text, at: Moment, note: Note }
pub Remark is Json

// `set_aside` says that the lifts aren't this load's, so the ticket is left unallocated.
pub type Verdict = accept | set_aside
pub Verdict is Json

// A load's weight isn't judged while it has unknown streets. So `had_unknown_streets` says which of
// the two the supervisor was shown, and an acceptance doesn't cover the other.
pub data Review {
  verdict: Verdict,
  revision: Int,
  remark: Remark,
  had_unknown_streets: Bool = false,
}

pub Review is Json

// What has happened to a ticket since it was posted. `revision` goes up when its lifts change.
pub data Standing {
  revision: Int = 1,
  review: Review? = none,
  rejection: Remark? = none,
  voided: Remark? = none,
}

pub data Ticket {
  weighing: Weighing,
  bins: Map<Bin, LiftCount> = Map(),  // The load's lifts, which grouping.stet keeps up to date.
  standing: Standing = Standing {},
  replaces: Id? = none,  // The void ticket that it was posted to mend, if it named one.
}

pub data TicketIndexes {
  truck: store.Index<(Text, Moment)>,
  time: store.Index<(Moment, Text)>,
  replaces: store.Index<Text>,
}

TicketIndexes is store.Indexes<Text, Ticket> {
  fn add_keys(edit self, id: Text, ticket: Ticket) {
    // A void ticket isn't the end of a load, and another may be posted for the same time.
    if ticket.standing.voided is none {
      @truck.add_unique((ticket.weighing.truck, ticket.weighing.at))
    }

    @time.add((ticket.weighing.at, id))
    if ticket.replaces is some(void_id) { @replaces.add_unique(void_id) }
  }
}

pub data EditionRow { id: Text, name: Text, totals: Totals }

// A month's figures as they were published. The city's are the sum of these.
pub data Edition { published: Remark, unallocated: Totals, neighborhoods: List<EditionRow> }

// How a load counted in an edition. The bins that it was shared by are only ever compared, and a
// month's may be too many to save in one change, so `shared_by` is their hash.
pub data Counted { counted_as: Stream, lifts: Int, shared_by: [u8; 32] }

// The loads that counted in a month's latest edition, by id. Reports don't need to read these.
pub data CountedLoads { by_id: Map<Text, Counted> }

pub type State {
  pub keys: store.Table<Text, Key, store.InMemory, KeyIndexes> = store.Table(),
  pub neighborhoods: store.Table<Text, Neighborhood> = store.Table(),
  // by street_key
  pub lifts: store.Table<LiftKey, Bin, store.OnDisk> = store.Table(),
  pub tickets: store.Table<Text, Ticket, store.OnDisk, TicketIndexes> = store.Table(),
  pub streets: store.Table<Text, Street, store.InMemory, StreetIndexes> = store.Table(),
  pub editions: store.Table<(Month, Int), Edition, store.OnDisk> = store.Table(),  // by number
  pub counted: store.Table<Month, CountedLoads, store.OnDisk> = store.Table(),
}

pub State is store.Tables

// A report has a row for each neighborhood, so it would lose the share of a street that's in none.
pub spec fn State.has_whole_map(self) -> Bool {
  every key: Text {
    if @streets.row(key) is some(street) { @neighborhoods.row(street.neighborhood) is not none }
  }
}

pub fn State.has_unknown_streets(self, ticket: Ticket) -> Bool {
  claim result == any bin, _ in ticket.bins { @streets.row(bin.street) is none }

  ticket.bins.any((bin, _) => not @streets.has(bin.street))
}

pub proof fn a_new_map_is_whole() { claim State {}.has_whole_map() }

pub const database = saved_state.Database<State>.new()

pub State is saved_state.Stored {
  // A key may be revoked while a request that used it is still running.
  fn check_caller(self, user: saved_state.AppUser, _now: Moment) {
    hash = user.key_hash else return
    if @keys.find(it => it.hash, hash) is none { fail error.new(401, code: "key_revoked") }
  }

  fn rules(before: State, after: State, edit tx: Tx) {
    // A new table won't compile until it's listed here.
    State { keys, neighborhoods, streets, lifts, tickets, editions, counted } = after

    by_admin = keys.all_changes(before.keys, (_, _, _) => tx.role == access.admin_code)
    tx.guard_rule("only the admin changes keys", by_admin)

    on_the_map = streets.all_new_values(
      before.streets,
      street => street.neighborhood,
      id => neighborhoods.has(id),
    )
      and neighborhoods.all_changes(before.neighborhoods, (id, _, _) => {
        neighborhoods.has(id) or streets.count_by(it => it.neighborhood, id) == 0
      })

    tx.guard_rule("every street is in a neighborhood that exists", on_the_map)

    lifts_stay = lifts.all_old_rows(before.lifts, _ => false)
    kept_lifts_stay = tx.keeps_rule("a lift is never changed or removed", lifts_stay)
    proved require kept_lifts_stay

    own_lifts = lifts.all_changes(
      before.lifts,
      ((truck, _, _), _, _) => tx.user_id == access.caller_id(:truck, truck),
    )
    tx.guard_rule("only its truck posts a lift", own_lifts)

    // Each pass over the tickets copies those that changed, which may be a thousand large ones. So
    // several rules share a pass.
    tickets_stay = tickets.all_changes(before.tickets, (_, was, now) => {
      ticket = was else return true
      now?.weighing == ticket.weighing
        and (ticket.standing.voided is none or now?.standing.voided is not none)
    })

    kept_tickets_stay =
      tx.keeps_rule("a ticket is never removed, reweighed or brought back from void", tickets_stay)
    proved require kept_tickets_stay

    decisions_hold = tickets.all_changes(before.tickets, (_, was, now) => {
      ticket = now else return true
      keeps_reviews_honest(was, ticket) and keeps_rejection_with_load(before, was, ticket)
    })

    kept_decisions_hold = tx.keeps_rule(
      "a review covers only the bins that were reviewed, and a rejection stays with its load",
      decisions_hold,
    )
    proved require kept_decisions_hold

    _ = tickets.all_changes(before.tickets, (_, was, now) => {
      guard_ticket(was, now, edit tx)
      true
    })

    tx.guard_rule("a ticket's bins are its load's lifts", recount.bins_match_lifts(before, after))

    editions_stay = editions.all_old_rows(before.editions, _ => false)
    kept_editions_stay = tx.keeps_rule("an edition is never changed or removed", editions_stay)
    proved require kept_editions_stay

    next_edition = editions.all_changes(before.editions, ((month, number), _, _) => {
      access.supervises(tx.role) and number == before.editions.count_under(month) + 1
    })

    tx.guard_rule("only a supervisor publishes, and only a month's next edition", next_edition)

    with_edition = counted.all_changes(before.counted, (month, _, _) => {
      editions.count_under(month) > before.editions.count_under(month)
    })

    tx.guard_rule("what counted in a month changes only as it's published", with_edition)

    if not tx.skips_proof {
      proved require if before.has_whole_map() { after.has_whole_map() }
    }
  }
}

fn guard_ticket(was: Ticket?, now: Ticket?, edit tx: Tx) {
  by_scale = was is not none or tx.role == Role.scale.code
  tx.guard_rule("only the scale house posts a ticket", by_scale)

  by_supervisor = access.supervises(tx.role)
    or (was?.standing.review == now?.standing.review
      and was?.standing.voided == now?.standing.voided)
  tx.guard_rule("only a supervisor reviews or voids a ticket", by_supervisor)

  stays_rejected = was?.standing.rejection is none or now?.standing.rejection is not none
  tx.guard_rule(
    "only a supervisor withdraws a rejection",
    stays_rejected or access.supervises(tx.role),
  )

  only_recycling = now?.standing.rejection is none or now?.weighing.stream == :recycling
  tx.guard_rule("only a recycling load is rejected", only_recycling)
}

// A review counts while it has its ticket's revision. So it has to be made at the present one, and
// the revision has to move on, for good, when the bins change.
fn keeps_reviews_honest(was: Ticket?, now: Ticket) -> Bool {
  earlier = was else return now.standing.review is none
  revision = earlier.standing.revision
  (now.standing.review == earlier.standing.review or now.standing.review?.revision == revision)
    and (now.standing.revision > revision
      or (now.standing.revision == revision and now.bins == earlier.bins))
}

// A recycling replacement starts with the rejection of the void ticket that it names. Neither that
// rejection nor the name can change afterwards, so no link of a chain loses it.
fn keeps_rejection_with_load(before: State, was: Ticket?, now: Ticket) -> Bool {
  if was is some(earlier) {
    return now.replaces == earlier.replaces
      and (earlier.standing.voided is none or now.standing.rejection == earlier.standing.rejection)
  }

  void_id = now.replaces else return true
  replaced = before.tickets.get(void_id) else return false
  replaced.standing.voided is not none
    and (now.weighing.stream == :garbage or now.standing.rejection == replaced.standing.rejection)
}
