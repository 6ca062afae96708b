// The city's map: its neighborhoods, and which streets are in each.
import error
import json { Json }
import server/http { Request, Response }
import server/verbs { Verbs }
import ./access { Official, Supervisor }
import ./paging { Page, Wanted }
import ./state { database, Id, Name, Neighborhood, Street, street_key }

// A report has a row for each neighborhood, so this bounds its size.
const max_neighborhoods = 1000

pub fn add_routes(edit router: http.Router<Text>) {
  router.read("GET /neighborhoods", list_neighborhoods)
  router.write("PUT /neighborhoods/:id", put_neighborhood)
  router.write("DELETE /neighborhoods/:id", remove_neighborhood)
  router.read("GET /streets", list_streets)
  router.write("DELETE /streets/:name*", remove_street)
  router.with(http.Options { max_body: 1 << 20 }, group => {
    group.write("POST /neighborhoods/:id/streets", add_streets)
  })
}

data NeighborhoodView is Json { id: Text, name: Text }

fn list_neighborhoods(_: Official, request: Request, wanted: Wanted) -> Page<NeighborhoodView> {
  database.read(request, state => {
    page = state.neighborhoods.all().page(wanted.cursor, wanted.limit, (id, neighborhood) => {
      NeighborhoodView { id, name: neighborhood.name }
    })

    Page { items: page.items, next: page.next }
  })
}

data Naming is Json { name: Name }

fn put_neighborhood(by: Supervisor, request: Request, id: Id, naming: Naming) -> Response {
  database.write(request, by.caller, (state, _) => {
    is_new = not state.neighborhoods.has(id)
    if is_new and state.neighborhoods.size() >= max_neighborhoods {
      fail error.conflict("there are too many neighborhoods", code: "too_many_neighborhoods")
    }

    state.neighborhoods.put(id, Neighborhood { name: naming.name })
    http.json_of(if is_new { 201 } else { 200 }, NeighborhoodView { id, name: naming.name })
  })
}

fn remove_neighborhood(by: Supervisor, request: Request, id: Id) -> Response {
  database.write(request, by.caller, (state, _) => {
    if not state.neighborhoods.has(id) { fail error.not_found() }
    if state.streets.count_by(it => it.neighborhood, id) > 0 {
      fail error.conflict("move or remove its streets first", code: "has_streets")
    }

    state.neighborhoods.remove(id)
    http.empty(204)
  })
}

data StreetView is Json { name: Text, neighborhood: Text }

fn list_streets(_: Official, request: Request, wanted: Wanted) -> Page<StreetView> {
  database.read(request, state => {
    page = state.streets.all().page(wanted.cursor, wanted.limit, (_, street) => {
      StreetView { name: street.name, neighborhood: street.neighborhood }
    })

    Page { items: page.items, next: page.next }
  })
}

// A street is deleted by a path, and the server refuses one that has an ASCII control character, or
// a part that's "." or "..", even if it's escaped.
fn fits_in_path(text: Str) -> Bool {
  text.bytes.all(b => b >= ' ' and b != 0x7F)
    and text.split_in(ascii_set("/\\;")).all(part => part != "." and part != "..")
}

type NewName = Name
  where fits_in_path(street_key(it)), "can't have a control character, or a part that's . or .."

type Names = List<NewName> where it.size <= 1000, "must have at most 1,000 streets"
data NewStreets is Json { streets: Names }

// A street that's in another neighborhood is moved, and the reply says where it was.
data StreetsAdded is Json { moved: List<StreetView> }

fn add_streets(by: Supervisor, request: Request, id: Id, new: NewStreets) -> Response {
  database.write(request, by.caller, (state, _) => {
    if not state.neighborhoods.has(id) { fail error.not_found() }
    var moved = List<StreetView>()
    for name in new.streets {
      key = street_key(name)
      if state.streets.get(key) is some(was) and was.neighborhood != id {
        moved.push(StreetView { name: was.name, neighborhood: was.neighborhood })
      }

      state.streets.put(key, Street { name, neighborhood: id })
    }

    http.json_of(200, StreetsAdded { moved })
  })
}

fn remove_street(by: Supervisor, request: Request, name: http.WithSlashes) -> Response {
  database.write(request, by.caller, (state, _) => {
    key = street_key(name.text)
    if not state.streets.has(key) { fail error.not_found() }
    state.streets.remove(key)
    http.empty(204)
  })
}
