// Who is calling, and which rows they may reach. A statement takes each table from one of these
// functions, and the library adds the owner's condition, so a handler can't forget it.

import error
import json { Json }
import keys
import sql { Everyone, Row, Rows, Writable }
import time { Date }
import server/auth
import server/db { Tx }
import server/http { MaybeStaff, SignedIn, Staff }
import server/tables
import server/verbs
import ./rules/prices { DriveMinutes, Fees, PerKm, RoadKm }

// ## Callers

// In order of rank, since the library knows a role by its number. Each may do all that those
// before it may.
pub type Role = official | secretary | treasurer
pub Role is Json, Row

// Who signed in, and with which stored token. The admin's token isn't stored.
pub type Bearer { account_id: Int, token_hash: [u8; 32]? }

pub type Router = http.Router<Bearer>

// The first migration adds this account, which is a treasurer's.
const admin = Bearer { account_id: 1, token_hash: none }

data TokenOwner is Row { id: Int, role: Role }

// The admin's token is a setting. Every other is stored, as its hash.
pub fn sign_in(request: http.SignInRequest, admin_token: keys.Key) -> auth.SignIn<Bearer> {
  proof = auth.verify_key("ADMIN_TOKEN", request.bearer(), admin_token) catch e {
    return auth.key_unavailable(e)
  }

  if proof is not none {
    return auth.by_proof_lookup_with_id(proof, _ => :found(admin, Int(Role.treasurer)), account_of)
  }

  auth.by_hash_with_id(request.bearer(), find_bearer, account_of)
}

fn account_of(bearer: Bearer) -> Text { "{bearer.account_id}" }

fn find_bearer(take token_hash: [u8; 32]) -> auth.LookupResult<Bearer> {
  owner = Accounts.whole().find_by_token<TokenOwner>("token_hash", token_hash) else return :unknown
  :found(Bearer { account_id: owner.id, token_hash }, Int(owner.role))
}

// A request is signed in before its body has arrived, so each kind of caller looks again, in the
// handler's own transaction if it has one.
fn check_token(edit tx: Tx, caller: SignedIn<Bearer>) {
  hash = caller.id.token_hash else return
  account = Accounts.readable(caller.owner())
  if tx.one<Int>("select id from {account} where token_hash = {hash}") is none {
    fail error.new(401, "That token has been replaced.", code: "token_replaced")
  }
}

// Anyone with an account, acting for themselves.
pub check Official { caller: SignedIn<Bearer> }

pub Official is verbs.Caller<Bearer> {
  checks = ["current_token"]

  fn admit(take by: SignedIn<Bearer>, _given: (), edit tx: Tx) -> Official {
    check_token(edit tx, by)
    Official { caller: by }
  }
}

// Anyone with an account. The board's officers see everyone's rows, and an official their own.
pub check Viewer { caller: SignedIn<Bearer>, staff: Staff<Bearer>? }

pub Viewer is verbs.Caller<Bearer> {
  checks = ["current_token"]

  fn admit(take by: MaybeStaff<Bearer>, _given: (), edit tx: Tx) -> Viewer {
    check_token(edit tx, by.caller)
    Viewer { caller: by.caller, staff: by.staff }
  }
}

// Keeps the fixtures and the appointments.
pub check Secretary { staff: Staff<Bearer> }

pub Secretary is verbs.Caller<Bearer> {
  checks = ["current_token"]

  fn admit(take by: Staff<Bearer>, _given: (), edit tx: Tx) -> Secretary {
    check_token(edit tx, http.caller_of_staff(by))
    Secretary { staff: by }
  }
}

// Keeps the accounts and the prices, and pays.
pub check Treasurer { pub readonly id: Int, pub readonly viewer: Viewer, staff: Staff<Bearer> }

pub Treasurer is verbs.Caller<Bearer> {
  checks = ["current_token", "treasurer"]
  role = Int(Role.treasurer)

  fn admit(take by: MaybeStaff<Bearer>, _given: (), edit tx: Tx) -> Treasurer {
    staff = copy (by.staff else panic("a treasurer is staff"))
    Treasurer { id: staff.id.account_id, viewer: Viewer.admit(by, (), edit tx), staff }
  }
}

// ## Tables that everyone may read

pub type Places {}
pub data Place is Json, Row { id: Int, name: Text }

Places is tables.Unowned {
  name = "place"
  Public = Place
}

pub fn places() -> Rows<Place> { Places.readable() }

pub fn places_to_edit(by: Secretary) -> Writable<Places, Everyone> {
  Places.whole().for_staff(by.staff)
}

pub type Distances {}

pub data Distance is Json, Row {
  from_id: Int,
  to_id: Int,
  since: Date,
  km: RoadKm,
  minutes: DriveMinutes,
}

Distances is tables.Unowned {
  name = "distance"
  Public = Distance
}

pub fn distances() -> Rows<Distance> { Distances.readable() }

pub fn distances_to_edit(by: Treasurer) -> Writable<Distances, Everyone> {
  Distances.whole().for_staff(by.staff)
}

pub type Competitions {}
pub data Competition is Json, Row { id: Int, name: Text }

Competitions is tables.Unowned {
  name = "competition"
  Public = Competition
}

pub fn competitions() -> Rows<Competition> { Competitions.readable() }

pub fn competitions_to_edit(by: Secretary) -> Writable<Competitions, Everyone> {
  Competitions.whole().for_staff(by.staff)
}

pub type FeeScales {}
pub data FeeScale is Json, Row { competition_id: Int, since: Date, fees: Fees }

FeeScales is tables.Unowned {
  name = "fee_scale"
  Public = FeeScale
}

pub fn fee_scales() -> Rows<FeeScale> { FeeScales.readable() }

pub fn fee_scales_to_edit(by: Treasurer) -> Writable<FeeScales, Everyone> {
  FeeScales.whole().for_staff(by.staff)
}

pub type MileageRates {}
pub data MileageRate is Json, Row { since: Date, per_km: PerKm }

MileageRates is tables.Unowned {
  name = "mileage_rate"
  Public = MileageRate
}

pub fn mileage_rates() -> Rows<MileageRate> { MileageRates.readable() }

pub fn mileage_rates_to_edit(by: Treasurer) -> Writable<MileageRates, Everyone> {
  MileageRates.whole().for_staff(by.staff)
}

pub type Status = scheduled | postponed | cancelled
pub Status is Json, Row

pub data Fixture is Json, Row {
  id: Int,
  competition_id: Int,
  home_team: Text,
  away_team: Text,
  venue_id: Int,
  throw_in: Moment,
  day: Date,
  status: Status,
}

pub type Fixtures {}

Fixtures is tables.Unowned {
  name = "fixture"
  Public = Fixture
}

pub fn fixtures() -> Rows<Fixture> { Fixtures.readable() }

pub fn fixtures_to_edit(by: Secretary) -> Writable<Fixtures, Everyone> {
  Fixtures.whole().for_staff(by.staff)
}

// ## Tables whose rows each belong to one person

fn seen_by<T: tables.OfMember>(viewer: Viewer) -> Rows<T> {
  if viewer.staff is some(staff) { return T.whole().for_staff(staff).read_only() }
  T.readable(viewer.caller.owner())
}

pub type Accounts {}

Accounts is tables.OfMember {
  name = "account"
  member_column = "id"
}

pub fn accounts(viewer: Viewer) -> Rows<Accounts> { seen_by<Accounts>(viewer) }

pub fn accounts_to_edit(by: Treasurer) -> Writable<Accounts, Everyone> {
  Accounts.whole().for_staff(by.staff)
}

pub type Homes {}
pub data Home is Json, Row { official_id: Int, since: Date, place_id: Int }

Homes is tables.OfMember {
  name = "home"
  member_column = "official_id"
}

pub fn homes(viewer: Viewer) -> Rows<Homes> { seen_by<Homes>(viewer) }

pub fn homes_to_edit(by: Treasurer) -> Writable<Homes, Everyone> {
  Homes.whole().for_staff(by.staff)
}

pub type Appointments {}

Appointments is tables.OfMember {
  name = "appointment"
  member_column = "official_id"
  fixed = ["fixture_id", "official_id", "duty", "venue_id", "throw_in", "day"]
}

pub fn appointments(viewer: Viewer) -> Rows<Appointments> { seen_by<Appointments>(viewer) }

pub fn own_appointments(me: Official) -> Rows<Appointments> {
  Appointments.readable(me.caller.owner())
}

pub fn appointments_to_edit(by: Secretary) -> Writable<Appointments, Everyone> {
  Appointments.whole().for_staff(by.staff)
}

pub type Reports {}

Reports is tables.OfMember {
  name = "report"
  member_column = "referee_id"
}

pub fn reports(viewer: Viewer) -> Rows<Reports> { seen_by<Reports>(viewer) }
pub fn own_reports(me: Official) -> Writable<Reports> { Reports.writable(me.caller.owner()) }

pub fn reports_to_edit(by: Secretary) -> Writable<Reports, Everyone> {
  Reports.whole().for_staff(by.staff)
}

pub type Claims {}

Claims is tables.OfMember {
  name = "claim"
  member_column = "official_id"
}

pub fn claims(viewer: Viewer) -> Rows<Claims> { seen_by<Claims>(viewer) }
pub fn own_claims(me: Official) -> Writable<Claims> { Claims.writable(me.caller.owner()) }

pub type ClaimLines {}

ClaimLines is tables.OfMember {
  name = "claim_line"
  member_column = "official_id"
}

pub fn claim_lines(viewer: Viewer) -> Rows<ClaimLines> { seen_by<ClaimLines>(viewer) }

pub fn own_claim_lines(me: Official) -> Writable<ClaimLines> {
  ClaimLines.writable(me.caller.owner())
}

pub type Rulings {}

Rulings is tables.OfMember {
  name = "ruling"
  member_column = "official_id"
  may_cross = ["made_by"]
}

pub fn rulings(viewer: Viewer) -> Rows<Rulings> { seen_by<Rulings>(viewer) }

pub fn rulings_to_add(by: Treasurer) -> Writable<Rulings, Everyone> {
  // `made_by` is never the row's own official. It's the caller's id, and not one from the request.
  tables.any_owner_references<Rulings>()
  Rulings.whole().for_staff(by.staff)
}

pub type Payments {}

Payments is tables.OfMember {
  name = "payment"
  member_column = "official_id"
}

pub fn payments(viewer: Viewer) -> Rows<Payments> { seen_by<Payments>(viewer) }

pub fn payments_to_add(by: Treasurer) -> Writable<Payments, Everyone> {
  Payments.whole().for_staff(by.staff)
}

pub type PaymentLines {}

PaymentLines is tables.OfMember {
  name = "payment_line"
  member_column = "official_id"
}

pub fn payment_lines(viewer: Viewer) -> Rows<PaymentLines> { seen_by<PaymentLines>(viewer) }

pub fn payment_lines_to_add(by: Treasurer) -> Writable<PaymentLines, Everyone> {
  PaymentLines.whole().for_staff(by.staff)
}

// ## The treasurer's own table

pub type PaymentRuns {}
PaymentRuns is tables.Unowned { name = "payment_run" }

pub fn payment_runs(by: Treasurer) -> Writable<PaymentRuns, Everyone> {
  PaymentRuns.whole().for_staff(by.staff)
}
