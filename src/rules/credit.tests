// These move matches that have been paid for, and check that no pay is lost or repeated.
import ./appointment { Appointment }
import ./balance { Balance }
import ./county { ann, far, home, league, match_day, minor }
import ./journey { Call, Notice, Route }
import ./ledger { Day }
import ./payout
import ./ruling { Ruling }
import ./travel { Allowance }

type Ground = Int where 1 <= it <= 4
type HalfHour = Int where 0 <= it <= 6
type Paid = Euro where 0 <= it <= 50

fn time_of(half_hour: HalfHour) -> Moment { county.at("14:00") + 30m * half_hour }

data Match {
  is_minor: Bool,
  ground: Ground,
  half_hour: HalfHour,
  lacks_claim: Bool,
  lacks_report: Bool,
  paid_fee: Paid,
  paid_travel: Paid,
}

type Matches = List<Match> where 1 <= it.size <= 3

fn Match.appointment(self, id: Int) -> Appointment {
  Appointment {
    id,
    competition_id: if @is_minor { minor } else { league },
    day: match_day,
    duty: :referee,
    call: Call { fixture_id: id, venue_id: @ground, throw_in: time_of(@half_hour) },
    is_claimed: not @lacks_claim,
    has_report: not @lacks_report,
    paid_fee: @paid_fee,
    paid_travel: @paid_travel,
  }
}

// With no `ground` the match keeps its own, and with no `minutes_of_notice` there's a day's.
data Move { pick: u8, ground: Ground?, half_hour: HalfHour, minutes_of_notice: u8? }
type Moves = List<Move> where 1 <= it.size <= 6

fn Move.make(self, edit appointments: List<Appointment>) {
  standing = appointments.filter(one => one.call.notice is none)
  was = standing[@pick % standing.size]
  notice_at = was.call.throw_in - (@minutes_of_notice.map(minutes => 1m * minutes) else 24h)
  appointments[was.id].call.notice = Notice { reason: :postponed, notice_at }

  call = Call {
    ..was.call,
    venue_id: @ground else was.call.venue_id,
    throw_in: time_of(@half_hour),
  }

  appointments.push(Appointment { ..was, id: appointments.size, call, paid_fee: 0, paid_travel: 0 })
}

// In cents, or none while a price is missing.
fn total_earned(balances: [Balance]) -> Int? {
  var cents = 0
  for balance in balances { cents += (try balance.earned).units }
  cents
}

fn earnings(day: Day) -> Map<Int, (Int?, Int?)> {
  Map.of_pairs(
    day.entries.group_by(entry => entry.appointment.call.fixture_id).map((id, entries) => {
      (
        id,
        (total_earned(entries.map(one => one.fee)), total_earned(entries.map(one => one.travel))),
      )
    })
  )
}

fn paid_by_each_list(day: Day) -> List<Euro> {
  lists: List<Int?> = [none, league, minor]
  lists.map(id => if payout.of_entries(day.entries, id) is :pay(payment) {
    payment.amount
  } else {
    0
  })
}

test "a correction that keeps my route and each match's earnings changes nothing that I'm paid" (
  matches: Matches,
  moves: Moves,
) {
  allowance = Allowance { route: Route { home_id: home, ground_ids: [far] }, km: 100, expenses: 0 }
  for ruling in [Ruling.uphold, :query, :allow(allowance)] {
    rulings = Map.of_pairs([(match_day, ruling)])
    var appointments = List.filled_by(matches.size, id => matches[id].appointment(id))
    for move in moves {
      before = ledger.settle(ann, appointments, county.figures(), rulings)[0]
      move.make(edit appointments)
      after = ledger.settle(ann, appointments, county.figures(), rulings)[0]
      if after.route() == before.route() and earnings(after) == earnings(before) {
        expect paid_by_each_list(after) == paid_by_each_list(before)
      }
    }
  }
}

test "however a match is moved between payments, each payment leaves nothing due for it" (
  matches: Matches,
  moves: Moves,
) {
  for ruling in [Ruling.uphold, :query] {
    rulings = Map.of_pairs([(match_day, ruling)])
    var appointments = List.filled_by(matches.size, id => matches[id].appointment(id))
    for move in moves {
      move.make(edit appointments)
      for entry in ledger.settle(ann, appointments, county.figures(), rulings)[0].entries {
        expect entry.fee.due <= 0 or entry.appointment.call.notice is none
        appointments[entry.appointment.id].paid_fee += entry.fee.due
        appointments[entry.appointment.id].paid_travel += entry.travel.due
      }

      after = ledger.settle(ann, appointments, county.figures(), rulings)[0]
      expect after.entries.all(entry => entry.fee.due == 0 and entry.travel.due == 0)
    }
  }
}
