// The stored data. Every change to it has to pass `State.rules`.
part months, rules

import error
import json { Json }
import unicode
import server/saved_state { Tx }
import server/store
import ./access { Role }
import ./calendar { Calendar, Month }
import ./changed_rows { for_each_changed_ticket }
import ./recount
import ./tonnage { Totals }

// The name of a truck, a ticket, a lift, a neighborhood or a key's holder. It's safe in a path.
pub type Id = Text where is_id(it), "must be 1 to 64 letters, digits, dashes or underscores"

fn is_id(text: Str) -> Bool {
  1 <= text.size <= 64 and text.bytes.all(b => b.is_letter() or b.is_digit() or b is '-' | '_')
}

// Only the hash of a key's token is kept.
pub data Key { role: Role, name: Id, hash: Text }
pub data KeyIndexes { hash: store.Index<Text> }

KeyIndexes is store.Indexes<Text, Key> {
  fn add_keys(edit self, _id: Text, key: Key) { @hash.add_unique(key.hash) }
}

// The name of a street or a neighborhood, as people write it.
pub type Name = Text
  where it.size <= 200 and not unicode.trim(it).is_empty(), "must be 1 to 200 bytes, and not blank"

// What a street is found by, so that "Elm  St" and "ELM ST" are one street.
pub fn street_key(name: Str) -> Text { unicode.name_key(name).words().list().join(" ") }

pub data Neighborhood { name: Name }
pub data Street { name: Name, neighborhood: Id }
pub data StreetIndexes { neighborhood: store.Index<Text> }

StreetIndexes is store.Indexes<Text, Street> {
  fn add_keys(edit self, _key: Text, street: Street) { @neighborhood.add(street.neighborhood) }
}

// From a kitchen caddy to a roll-off container.
pub type Liters = Int where 1 <= it <= 50_000

// A bin that was lifted. `street` is a street_key, which may not be on the map yet.
pub data Bin { street: Text, liters: Liters }

// A lift's truck, its time, and the id that tells it from another bin lifted at the same time.
pub type LiftKey = (Text, Moment, Text)

pub type Stream = garbage | recycling
pub Stream is Json

pub type Kg = Int where 0 <= it <= 200_000

// What the scale house says about one load.
pub data Weighing { truck: Id, at: Moment, stream: Stream, loaded_kg: Kg, empty_kg: Kg }
  where empty_kg <= loaded_kg

pub fn Weighing.net_kg(self) -> Kg { @loaded_kg - @empty_kg }

pub type LiftCount = Int where it >= 1

pub type Note = Text where it.size <= 1000

// Who said something about a ticket, when, and why.
pub data Remark { by: Text, at: Moment, note: Note }
pub Remark is Json

// `set_aside` says that the lifts aren't this load's, so the ticket is left unallocated.
pub type Verdict = accept | set_aside
pub Verdict is Json

// A load's weight isn't judged while it has unknown streets. So `had_unknown_streets` says which of
// the two the supervisor was shown, and an acceptance doesn't cover the other.
pub data Review {
  verdict: Verdict,
  revision: Int,
  remark: Remark,
  had_unknown_streets: Bool = false,
}

pub Review is Json

// What has happened to a ticket since it was posted. `revision` goes up when its lifts change.
pub data Standing {
  revision: Int = 1,
  review: Review? = none,
  rejection: Remark? = none,
  voided: Remark? = none,
}

pub data Ticket {
  weighing: Weighing,
  bins: Map<Bin, LiftCount> = Map(),  // The load's lifts, which grouping.stet keeps up to date.
  standing: Standing = Standing {},
  replaces: Id? = none,  // The void ticket that it was posted to mend, if it named one.
}

pub data TicketIndexes {
  truck: store.Index<(Text, Moment)>,
  time: store.Index<(Moment, Text)>,
  replaces: store.Index<Text>,
}

TicketIndexes is store.Indexes<Text, Ticket> {
  fn add_keys(edit self, id: Text, ticket: Ticket) {
    // A void ticket isn't the end of a load, and another may be posted for the same time.
    if ticket.standing.voided is none {
      @truck.add_unique((ticket.weighing.truck, ticket.weighing.at))
    }

    @time.add((ticket.weighing.at, id))
    if ticket.replaces is some(void_id) { @replaces.add_unique(void_id) }
  }
}

pub data EditionRow { id: Text, name: Text, totals: Totals }

// A month's figures as they were published. The city's are the sum of these.
pub data Edition { published: Remark, unallocated: Totals, neighborhoods: List<EditionRow> }

// How a load counted in an edition. The bins that it was shared by are only ever compared, and a
// month's may be too many to save in one change, so `shared_by` is their hash.
pub data Counted { counted_as: Stream, lifts: Int, shared_by: [u8; 32] }

// The loads that counted in a month's latest edition, by id. Reports don't need to read these.
pub data CountedLoads { by_id: Map<Text, Counted> }

pub type State {
  pub keys: store.Table<Text, Key, store.InMemory, KeyIndexes> = store.Table(),
  pub neighborhoods: store.Table<Text, Neighborhood> = store.Table(),
  pub lifts: store.Table<LiftKey, Bin, store.OnDisk> = store.Table(),
  pub tickets: store.Table<Text, Ticket, store.OnDisk, TicketIndexes> = store.Table(),
  // by street_key
  pub streets: store.Table<Text, Street, store.InMemory, StreetIndexes> = store.Table(),
  pub editions: store.Table<(Month, Int), Edition, store.OnDisk> = store.Table(),  // by number
  pub counted: store.Table<Month, CountedLoads, store.OnDisk> = store.Table(),
}

pub State is store.Tables

// A report has a row for each neighborhood, so it would lose the share of a street that's in none.
pub spec fn State.has_whole_map(self) -> Bool {
  every key: Text {
    if @streets.row(key) is some(street) { @neighborhoods.row(street.neighborhood) is not none }
  }
}

pub fn State.has_unknown_streets(self, ticket: Ticket) -> Bool {
  claim result == any bin, _ in ticket.bins { @streets.row(bin.street) is none }

  ticket.bins.any((bin, _) => not @streets.has(bin.street))
}

pub proof fn a_new_map_is_whole() { claim State {}.has_whole_map() }

pub const database = saved_state.Database<State>.new()

pub State is saved_state.Stored {
  // A key may be revoked while a request that used it is still running.
  fn check_caller(self, user: saved_state.AppUser, _now: Moment) {
    hash = user.key_hash else return
    if @keys.find(it => it.hash, hash) is none { fail error.new(401, code: "key_revoked") }
  }

  fn rules(before: State, after: State, edit tx: Tx) {
    // A new table won't compile until it's listed here. Give it its rules in rules.stet.
    State { keys: _, neighborhoods: _, streets: _, lifts: _, tickets: _, editions: _, counted: _ } =
      after

    rules_for_keys(before, after, edit tx)
    rules_for_map(before, after, edit tx)
    rules_for_lifts(before, after, edit tx)
    rules_for_tickets(before, after, edit tx)
    rules_for_editions(before, after, edit tx)

    if not tx.skips_proof {
      proved require if before.has_whole_map() { after.has_whole_map() }
    }
  }
}
