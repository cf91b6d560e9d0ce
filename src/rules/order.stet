// The order in which an official travels to one day's appointments. Their ids are in the order that
// they were made, and a move makes a new one.
import ./appointment { Appointment }

// Whether this was given up, in one move or several, for an earlier throw-in of the same match.
spec fn is_brought_forward(one: Appointment, day: [Appointment]) -> Bool {
  any newer in day {
    newer.call.fixture_id == one.call.fixture_id
      and newer.id > one.id
      and newer.call.throw_in < one.call.throw_in
  }
}

// A match's appointments are in the order that they were made, so no wasted trip comes after it.
spec fn has_wasted_trips_first(day: [Appointment]) -> Bool {
  every later in 0..day.size {
    every first in 0..later {
      (a, b) = (day[first], day[later])
      a.call.fixture_id != b.call.fixture_id or a.id <= b.id
    }
  }
}

// No other match comes between one that was brought forward and the one that replaced it.
spec fn keeps_moves_together(day: [Appointment]) -> Bool {
  has_own_ids = every a in day {
    every b in day { a.id != b.id or a.call.fixture_id == b.call.fixture_id }
  }

  every at, one in day {
    if has_own_ids and is_brought_forward(one, day) {
      at + 1 < day.size and day[at + 1].call.fixture_id == one.call.fixture_id
    }
  }
}

// The rest go by throw-in, and on a tie, in the order that they were made.
spec fn is_otherwise_by_throw_in(day: [Appointment]) -> Bool {
  every later in 0..day.size {
    every first in 0..later {
      (a, b) = (day[first], day[later])
      is_brought_forward(a, day)
        or is_brought_forward(b, day)
        or a.call.throw_in < b.call.throw_in
        or (a.call.throw_in == b.call.throw_in and a.id <= b.id)
    }
  }
}

pub spec fn is_right(day: [Appointment]) -> Bool {
  has_wasted_trips_first(day) and keeps_moves_together(day) and is_otherwise_by_throw_in(day)
}

type Slot = (Moment, Int)

fn own_slot(one: Appointment) -> Slot { (one.call.throw_in, one.id) }

fn replaces(newer: Appointment, one: Appointment) -> Bool {
  newer.call.fixture_id == one.call.fixture_id and newer.id > one.id
}

// Its own slot, or else the earliest that it was given up for.
fn slot(one: Appointment, moved: [Appointment]) -> Slot {
  claim result <= own_slot(one)
    and every newer in moved { not replaces(newer, one) or result <= own_slot(newer) }
  claim result == own_slot(one)
    or any newer in moved { replaces(newer, one) and result == own_slot(newer) }

  var earliest = own_slot(one)
  for newer in moved {
    if replaces(newer, one) and own_slot(newer) < earliest { earliest = own_slot(newer) }
  }

  earliest
}

// The appointments that replace another. Most days have none.
fn replacements(day: [Appointment]) -> List<Appointment> {
  claim every one in result { day.has(one) }
  claim every one in day {
    every newer in day { not replaces(newer, one) or result.has(newer) }
  }

  var first_ids = Map<Int, Int>()
  for at, one in day {
    invariant every done in day[..at] {
      first_ids.get(done.call.fixture_id) is some(id) and id <= done.id
    }

    edit first_id = first_ids.get_or_insert(one.call.fixture_id, one.id)
    first_id = min(first_id, one.id)
  }

  day.filter(one => first_ids.get(one.call.fixture_id) != one.id)
}

pub fn of_journey(day: [Appointment]) -> List<Appointment> {
  claim is_permutation(result, day) and every one in result { day.has(one) }
  claim is_right(result)

  moved = replacements(day)
  sorted = day.sorted_by(one => (slot(one, moved), one.id))

  // Each shares its slot with the appointment of its match that ends that run of moves.
  prove every one in sorted {
    any last in sorted {
      last.call.fixture_id == one.call.fixture_id
        and slot(one, moved) == own_slot(last)
        and slot(last, moved) == own_slot(last)
        and (last.id > one.id or slot(one, moved) == own_slot(one))
    }
  }

  sorted
}
