// Fixtures that are moved or called off, and officials who are replaced. Each of these ends
// appointments with a notice, whose time decides what they earn. That's when the official was
// told, which may be days before the secretary records it, so it has no default.
import error
import json { Json }
import sql
import server/db { Tx }
import server/http { Created }
import server/verbs { Verbs }
import ./access { Secretary, Status }
import ./api { Added }
import ./appointments { Appointment, Posting }
import ./fixtures
import ./rules/journey { Notice, Reason }

pub fn add_routes(edit router: access.Router) {
  router.change("POST /fixtures/:id/postpone", postpone)
  router.change("POST /fixtures/:id/cancel", cancel)
  router.change("POST /fixtures/:id/move", move)
  router.change("POST /appointments/:id/substitute", substitute)
  router.change("PUT /appointments/:id/notice", put_notice)
}

// Gives `notice` to the appointments that `which` picks out. Returns who held them, in the order
// that they were appointed.
fn give_notice(
  edit tx: Tx,
  by: Secretary,
  which: sql.Fragment<Appointment>,
  notice: Notice,
) -> List<Posting> {
  error.check(notice.notice_at <= Clock.now(), "notice_at is in the future.")
  ended = tx.execute_all<Appointment>("""
    update {access.appointments_to_edit(by)}
    set reason = {notice.reason}, notice_at = {notice.notice_at}
    where {which} returning *
    """)

  // An update returns its rows in no fixed order.
  ended
    .sorted_by(one => one.id)
    .map(one => Posting { official_id: one.official_id, duty: one.duty })
}

fn standing_at(fixture_id: Int) -> sql.Fragment<Appointment> {
  "fixture_id = {fixture_id} and reason is null"
}

data Told is Json { notice_at: Moment }

fn postpone(by: Secretary, edit tx: Tx, id: Int, told: Told) {
  set_status(edit tx, by, id, :postponed)
  notice = Notice { reason: :postponed, notice_at: told.notice_at }
  _ = give_notice(edit tx, by, standing_at(id), notice)
}

fn cancel(by: Secretary, edit tx: Tx, id: Int, told: Told) {
  set_status(edit tx, by, id, :cancelled)
  notice = Notice { reason: :cancelled, notice_at: told.notice_at }
  _ = give_notice(edit tx, by, standing_at(id), notice)
}

fn set_status(edit tx: Tx, by: Secretary, id: Int, status: Status) {
  if fixtures.find(edit tx, id).status == status {
    fail error.conflict("That fixture is already off.", code: "fixture_off")
  }

  tx.execute("update {access.fixtures_to_edit(by)} set status = {status} where id = {id}")
}

data Move is Json { venue_id: Int, throw_in: Moment, notice_at: Moment, keep_officials: Bool }

// Postpones the old slot, and schedules a new one. It also refixes a fixture that's off.
fn move(by: Secretary, edit tx: Tx, id: Int, to: Move) {
  before = fixtures.find(edit tx, id)
  moved = access.Fixture {
    ..copy before,
    venue_id: to.venue_id,
    throw_in: to.throw_in,
    day: fixtures.day_of(to.throw_in),
    status: :scheduled,
  }

  if moved == before {
    fail error.conflict("That's where and when it is now.", code: "not_moved")
  }

  tx.save(access.fixtures_to_edit(by), before, moved)
  notice = Notice { reason: :postponed, notice_at: to.notice_at }
  postings = give_notice(edit tx, by, standing_at(id), notice)
  if to.keep_officials {
    for posting in postings { _ = appointments.add(edit tx, by, moved, posting) }
  }
}

type Departure = Reason where it is :stood_down | :withdrew, "must be stood_down or withdrew"
data Substitution is Json { official_id: Int, reason: Departure, notice_at: Moment }

fn substitute(by: Secretary, edit tx: Tx, id: Int, new: Substitution) -> Created<Added> {
  replaced = error.found(tx.find<Appointment>(access.appointments_to_edit(by), id))
  if replaced.reason is not none {
    fail error.conflict("That appointment has already ended.", code: "appointment_ended")
  }

  error.check(new.official_id != replaced.official_id, "An official can't replace themselves.")
  _ = give_notice(edit tx, by, "id = {id}", Notice { reason: new.reason, notice_at: new.notice_at })

  fixture = fixtures.find(edit tx, replaced.fixture_id)
  posting = Posting { official_id: new.official_id, duty: replaced.duty }
  Created(appointments.add(edit tx, by, fixture, posting))
}

// Ends one appointment with no substitute, or corrects when or why its official was told.
fn put_notice(by: Secretary, edit tx: Tx, id: Int, notice: Notice) {
  if give_notice(edit tx, by, "id = {id}", notice).is_empty() { fail error.not_found() }
}
