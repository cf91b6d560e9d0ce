// Competitions and their fees, the mileage rate, and where officials travel from. A figure applies
// from the date in its path, so sending the same date again corrects it.
import error
import json { Json }
import time { Date }
import server/db { Page, Tx }
import server/http { Created }
import server/verbs { Verbs }
import ./access { Competition, FeeScale, Home, MileageRate, Official, Secretary, Treasurer, Viewer }
import ./accounts
import ./api { Added, Paging }
import ./rules/prices { Fees, PerKm }

pub fn add_routes(edit router: access.Router) {
  router.read("GET /competitions", list_competitions)
  router.change("POST /competitions", add_competition)
  router.read("GET /fees", list_fees)
  router.change("PUT /competitions/:id/fees/:since", put_fees)
  router.read("GET /mileage-rates", list_rates)
  router.change("PUT /mileage-rates/:since", put_rate)
  router.read("GET /homes", list_homes)
  router.change("PUT /accounts/:id/homes/:since", put_home)
}

fn list_competitions(_: Official, paging: Paging) -> Page<Competition> {
  db.page<Competition>(access.competitions(), "id", paging.page())
}

fn add_competition(by: Secretary, edit tx: Tx, new: api.Named) -> Created<Added> {
  added = tx.execute_one<Added>("""
    insert into {access.competitions_to_edit(by)} (name) values ({new.name})
    on conflict (name) do nothing returning id
    """)
  Created(added else fail error.conflict("There's a competition of that name.", code: "name_taken"))
}

fn list_fees(_: Official, paging: Paging) -> Page<FeeScale> {
  db.page<FeeScale>(access.fee_scales(), "competition_id, since", paging.page())
}

fn put_fees(by: Treasurer, edit tx: Tx, id: Int, since: Date, fees: Fees) {
  competition = error.found(tx.find<Competition>(access.competitions(), id))
  tx.execute("""
    insert into {access.fee_scales_to_edit(by)}
      (competition_id, since, referee, linesman, umpire, sideline)
    values
      ({competition.id}, {since}, {fees.referee}, {fees.linesman}, {fees.umpire}, {fees.sideline})
    on conflict (competition_id, since) do update set
      referee = excluded.referee, linesman = excluded.linesman,
      umpire = excluded.umpire, sideline = excluded.sideline
    """)
}

fn list_rates(_: Official, paging: Paging) -> Page<MileageRate> {
  db.page<MileageRate>(access.mileage_rates(), "since", paging.page())
}

data NewRate is Json { per_km: PerKm }

fn put_rate(by: Treasurer, edit tx: Tx, since: Date, new: NewRate) {
  tx.execute("""
    insert into {access.mileage_rates_to_edit(by)} (since, per_km) values ({since}, {new.per_km})
    on conflict (since) do update set per_km = excluded.per_km
    """)
}

fn list_homes(viewer: Viewer, paging: Paging) -> Page<Home> {
  db.page<Home>(access.homes(viewer), "official_id, since", paging.page())
}

data NewHome is Json { place_id: Int }

fn put_home(by: Treasurer, edit tx: Tx, id: Int, since: Date, new: NewHome) {
  accounts.check_exists(edit tx, by.viewer, id)
  tx.execute("""
    insert into {access.homes_to_edit(by)} (official_id, since, place_id)
    values ({id}, {since}, {new.place_id})
    on conflict (official_id, since) do update set place_id = excluded.place_id
    """)
}
