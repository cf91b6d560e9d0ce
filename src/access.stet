// Who is calling, and which rows they may reach. A statement takes each table from one of these
// functions, and the library adds the owner's condition, so a handler can't forget it.

import json { Json }
import keys
import sql { Everyone, Row, Rows, Writable }
import time { Date }
import server/auth
import server/http { MaybeStaff, SignedIn, Staff }
import server/tables
import server/verbs
import ./rules/prices { DriveMinutes, Fees, PerKm, RoadKm }

// ## Callers

// In order of rank, since the library knows a role by its number. Each may do all that those
// before it may.
pub type Role = official | secretary | treasurer
pub Role is Json, Row

// Anyone with an account, acting for themselves.
pub type Official = SignedIn<Text>

// Anyone with an account. The board's officers see everyone's rows, and an official their own.
pub type Viewer = MaybeStaff<Text>

// Keeps the fixtures and the appointments.
pub type Secretary = Staff<Text>

// Keeps the accounts and the prices, and pays.
pub check Treasurer { pub readonly viewer: Viewer, staff: Staff<Text> }

pub Treasurer is verbs.Caller<Text> {
  checks = ["treasurer"]
  role = Int(Role.treasurer)

  fn admit(take by: Viewer, _given: (), edit _tx: verbs.NoDatabase) -> Treasurer {
    staff = copy (by.staff else panic("a treasurer is staff"))
    Treasurer { viewer: by, staff }
  }
}

// The first migration adds this account, which is a treasurer's.
const admin_id: Str = "1"

data TokenOwner is Row { id: Int, role: Role }

// The admin's token is a setting. Every other is stored, as its hash.
pub fn sign_in(request: http.SignInRequest, admin_token: keys.Key) -> auth.SignIn<Text> {
  proof = auth.verify_key("ADMIN_TOKEN", request.bearer(), admin_token) catch e {
    return auth.key_unavailable(e)
  }

  if proof is not none {
    return auth.by_proof_lookup(proof, _ => :found(copy admin_id, Int(Role.treasurer)))
  }

  auth.by_hash(request.bearer(), hash => {
    owner = Accounts.whole().find_by_token<TokenOwner>("token_hash", hash) else return :unknown
    :found("{owner.id}", Int(owner.role))
  })
}

// ## Tables that everyone may read

pub type Places {}
pub data Place is Json, Row { id: Int, name: Text }

Places is tables.Unowned {
  name = "place"
  Public = Place
}

pub fn places() -> Rows<Place> { Places.readable() }
pub fn places_to_edit(by: Secretary) -> Writable<Places, Everyone> { Places.whole().for_staff(by) }

pub type Distances {}

pub data Distance is Json, Row {
  from_id: Int,
  to_id: Int,
  since: Date,
  km: RoadKm,
  minutes: DriveMinutes,
}

Distances is tables.Unowned {
  name = "distance"
  Public = Distance
}

pub fn distances() -> Rows<Distance> { Distances.readable() }

pub fn distances_to_edit(by: Treasurer) -> Writable<Distances, Everyone> {
  Distances.whole().for_staff(by.staff)
}

pub type Competitions {}
pub data Competition is Json, Row { id: Int, name: Text }

Competitions is tables.Unowned {
  name = "competition"
  Public = Competition
}

pub fn competitions() -> Rows<Competition> { Competitions.readable() }

pub fn competitions_to_edit(by: Secretary) -> Writable<Competitions, Everyone> {
  Competitions.whole().for_staff(by)
}

pub type FeeScales {}
pub data FeeScale is Json, Row { competition_id: Int, since: Date, fees: Fees }

FeeScales is tables.Unowned {
  name = "fee_scale"
  Public = FeeScale
}

pub fn fee_scales() -> Rows<FeeScale> { FeeScales.readable() }

pub fn fee_scales_to_edit(by: Treasurer) -> Writable<FeeScales, Everyone> {
  FeeScales.whole().for_staff(by.staff)
}

pub type MileageRates {}
pub data MileageRate is Json, Row { since: Date, per_km: PerKm }

MileageRates is tables.Unowned {
  name = "mileage_rate"
  Public = MileageRate
}

pub fn mileage_rates() -> Rows<MileageRate> { MileageRates.readable() }

pub fn mileage_rates_to_edit(by: Treasurer) -> Writable<MileageRates, Everyone> {
  MileageRates.whole().for_staff(by.staff)
}

pub type Status = scheduled | postponed | cancelled
pub Status is Json, Row

pub data Fixture is Json, Row {
  id: Int,
  competition_id: Int,
  home_team: Text,
  away_team: Text,
  venue_id: Int,
  throw_in: Moment,
  day: Date,
  status: Status,
}

pub type Fixtures {}

Fixtures is tables.Unowned {
  name = "fixture"
  Public = Fixture
}

pub fn fixtures() -> Rows<Fixture> { Fixtures.readable() }

pub fn fixtures_to_edit(by: Secretary) -> Writable<Fixtures, Everyone> {
  Fixtures.whole().for_staff(by)
}

// ## Tables whose rows each belong to one person

fn seen_by<T: tables.OfMember>(viewer: Viewer) -> Rows<T> {
  if viewer.staff is some(staff) { return T.whole().for_staff(staff).read_only() }
  T.readable(viewer.caller.owner())
}

pub type Accounts {}

Accounts is tables.OfMember {
  name = "account"
  member_column = "id"
}

pub fn accounts(viewer: Viewer) -> Rows<Accounts> { seen_by<Accounts>(viewer) }

pub fn accounts_to_edit(by: Treasurer) -> Writable<Accounts, Everyone> {
  Accounts.whole().for_staff(by.staff)
}

pub type Homes {}
pub data Home is Json, Row { official_id: Int, since: Date, place_id: Int }

Homes is tables.OfMember {
  name = "home"
  member_column = "official_id"
}

pub fn homes(viewer: Viewer) -> Rows<Homes> { seen_by<Homes>(viewer) }

pub fn homes_to_edit(by: Treasurer) -> Writable<Homes, Everyone> {
  Homes.whole().for_staff(by.staff)
}

pub type Appointments {}

Appointments is tables.OfMember {
  name = "appointment"
  member_column = "official_id"
  fixed = ["fixture_id", "official_id", "duty", "venue_id", "throw_in", "day"]
}

pub fn appointments(viewer: Viewer) -> Rows<Appointments> { seen_by<Appointments>(viewer) }

pub fn own_appointments(me: Official) -> Rows<Appointments> { Appointments.readable(me.owner()) }

pub fn appointments_to_edit(by: Secretary) -> Writable<Appointments, Everyone> {
  Appointments.whole().for_staff(by)
}

pub type Reports {}

Reports is tables.OfMember {
  name = "report"
  member_column = "referee_id"
}

pub fn reports(viewer: Viewer) -> Rows<Reports> { seen_by<Reports>(viewer) }
pub fn own_reports(me: Official) -> Writable<Reports> { Reports.writable(me.owner()) }

pub fn reports_to_edit(by: Secretary) -> Writable<Reports, Everyone> {
  Reports.whole().for_staff(by)
}

pub type Claims {}

Claims is tables.OfMember {
  name = "claim"
  member_column = "official_id"
}

pub fn claims(viewer: Viewer) -> Rows<Claims> { seen_by<Claims>(viewer) }
pub fn own_claims(me: Official) -> Writable<Claims> { Claims.writable(me.owner()) }

pub type ClaimLines {}

ClaimLines is tables.OfMember {
  name = "claim_line"
  member_column = "official_id"
}

pub fn claim_lines(viewer: Viewer) -> Rows<ClaimLines> { seen_by<ClaimLines>(viewer) }
pub fn own_claim_lines(me: Official) -> Writable<ClaimLines> { ClaimLines.writable(me.owner()) }

pub type Payments {}

Payments is tables.OfMember {
  name = "payment"
  member_column = "official_id"
}

pub fn payments(viewer: Viewer) -> Rows<Payments> { seen_by<Payments>(viewer) }

pub fn payments_to_add(by: Treasurer) -> Writable<Payments, Everyone> {
  Payments.whole().for_staff(by.staff)
}

pub type PaymentLines {}

PaymentLines is tables.OfMember {
  name = "payment_line"
  member_column = "official_id"
}

pub fn payment_lines(viewer: Viewer) -> Rows<PaymentLines> { seen_by<PaymentLines>(viewer) }

pub fn payment_lines_to_add(by: Treasurer) -> Writable<PaymentLines, Everyone> {
  PaymentLines.whole().for_staff(by.staff)
}

// ## The treasurer's own table

pub type PaymentRuns {}
PaymentRuns is tables.Unowned { name = "payment_run" }

pub fn payment_runs(by: Treasurer) -> Writable<PaymentRuns, Everyone> {
  PaymentRuns.whole().for_staff(by.staff)
}
