// Grounds and officials' home places, and the table of distances between them.
import error
import json { Json }
import time { Date }
import server/db { Page, Tx }
import server/http { Created }
import server/verbs { Verbs }
import ./access { Distance, Official, Place, Secretary, Treasurer }
import ./api { Added, Name, Paging }
import ./rules/prices { DriveMinutes, RoadKm }

pub fn add_routes(edit router: access.Router) {
  router.read("GET /places", list_places)
  router.change("POST /places", add_place)
  router.read("GET /distances", list_distances)
  router.change("PUT /distances/:since", set_distances)
}

fn list_places(_: Official, paging: Paging) -> Page<Place> {
  db.page<Place>(access.places(), "id", paging.page())
}

fn add_place(by: Secretary, edit tx: Tx, new: api.Named) -> Created<Added> {
  added = tx.execute_one<Added>("""
    insert into {access.places_to_edit(by)} (name) values ({new.name})
    on conflict (name) do nothing returning id
    """)
  Created(added else fail error.conflict("There's a place of that name.", code: "name_taken"))
}

fn list_distances(_: Official, paging: Paging) -> Page<Distance> {
  db.page<Distance>(access.distances(), "from_id, to_id, since", paging.page())
}

type Length = RoadKm where it > 0
data NewDistance { from_id: Int, to_id: Int, km: Length, minutes: DriveMinutes }
data NewDistances is Json { distances: List<NewDistance> }

// Leaves the pairs that aren't sent as they are.
fn set_distances(by: Treasurer, edit tx: Tx, since: Date, new: NewDistances) {
  // Each pair is stored once, with the lower id first.
  rows = new.distances.map(given => Distance {
    from_id: min(given.from_id, given.to_id),
    to_id: max(given.from_id, given.to_id),
    since,
    km: given.km,
    minutes: given.minutes,
  })

  error.check(rows.all(one => one.from_id != one.to_id), "A distance is between two places.")
  pairs = Set.of(rows.map(one => (one.from_id, one.to_id)))
  error.check(pairs.size == rows.size, "Give each pair once. It's the same both ways.")

  _ = tx.insert_all(
    access.distances_to_edit(by),
    rows,
    on_conflict: "(from_id, to_id, since) do update set km = excluded.km, minutes = excluded.minutes",
  )
}
