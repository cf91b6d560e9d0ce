// The facts about one appointment that its pay depends on.
import time { Date }
import ./journey { Call }
import ./prices { Duty, Euro, Prices }

pub data Appointment {
  id: Int,
  competition_id: Int,
  day: Date,
  duty: Duty,
  call: Call,
  is_claimed: Bool = false,
  has_report: Bool = false,
  paid_fee: Euro = 0,
  paid_travel: Euro = 0,
}

pub fn Appointment.awaits_report(self) -> Bool {
  @duty == :referee and @call.notice is none and not @has_report
}

pub fn Appointment.fee(self, known: Prices) -> Euro? {
  if @call.notice is none { known.fee(@competition_id, @duty, @day) } else { Euro.units(0) }
}
