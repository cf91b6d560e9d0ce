// An official's appointments to one fixture on one day are one match. A payment's line names just
// one of them, which a move may since have ended, so it's credited to the match as a whole.
import ./prices { Euro }

// One appointment's fee, or its travel. `earned` is none while a price is missing.
pub data Part { fixture_id: Int, earned: Euro?, paid: Euro }

// Whether this has had too much, while `other` is short or can't be priced.
spec fn Part.is_at_odds_with(self, other: Part) -> Bool {
  @earned is some(own)
    and @paid > own
    and not (other.earned is some(amount) and other.paid >= amount)
}

spec fn cents_paid(fixture_id: Int, parts: [Part]) -> Int {
  parts.sum(part => if part.fixture_id == fixture_id { part.paid.units } else { 0 })
}

// What a match has been paid and not yet credited with, and where its last part is.
data Pool { left: Euro, last_at: Int }

fn pools_by_fixture(parts: [Part]) -> Map<Int, Pool> {
  claim every at, part in parts {
    result.get(part.fixture_id) is some(pool) and at <= pool.last_at
  }

  claim every id, pool in result {
    pool.left.units == cents_paid(id, parts) and parts.get(pool.last_at)?.fixture_id == some(id)
  }

  var pools = Map<Int, Pool>()
  for at, part in parts {
    invariant every id: Int {
      (pools.get(id)?.left else 0).units == cents_paid(id, parts[..at])
    }

    invariant every id, pool in pools { parts.get(pool.last_at)?.fixture_id == some(id) }
    invariant every done in 0..at {
      pools.get(parts[done].fixture_id) is some(pool) and done <= pool.last_at
    }

    edit pool = pools.get_or_insert(part.fixture_id, Pool { left: 0, last_at: at })
    pool.left += part.paid
    pool.last_at = at
  }

  pools
}

// Whether each match's parts have just what it's been paid between them, and none has too much
// unless they all have enough.
pub spec fn is_spread(credited: [Part], parts: [Part]) -> Bool {
  credited.size == parts.size
    and (every id: Int { cents_paid(id, credited) == cents_paid(id, parts) })
    and every at, one in credited {
      one.fixture_id == parts[at].fixture_id
        and one.earned == parts[at].earned
        and (one.paid >= 0 or cents_paid(one.fixture_id, parts) < 0)
        and every other in credited {
          one.fixture_id != other.fixture_id or not one.is_at_odds_with(other)
        }
    }
}

// Spreads what each of a day's matches has been paid over its parts. Each takes up to what it has
// earned, and the rest stays with one that can't be priced, or else with the last.
pub fn spread(parts: [Part]) -> List<Part> {
  proved require every part in parts { (part.earned else 0) >= 0 }
  claim is_spread(result, parts)

  var pools = pools_by_fixture(parts), credited = List<Part>()
  spec full = pools
  for at, part in parts {
    invariant every id, was in full {
      pools.get(id) is some(pool)
        and pool.last_at == was.last_at
        and pool.left.units == cents_paid(id, parts) - cents_paid(id, credited)
    }

    invariant every id: Int {
      cents_paid(id, credited) == cents_paid(id, parts)
        or any later in at..parts.size { parts[later].fixture_id == id }
    }

    invariant every id: Int {
      cents_paid(id, parts) < 0 or cents_paid(id, credited) <= cents_paid(id, parts)
    }

    invariant every one in credited {
      (one.earned is some(amount) and one.paid >= amount)
        or cents_paid(one.fixture_id, credited) == cents_paid(one.fixture_id, parts)
    }

    invariant every one in credited {
      one.paid <= (one.earned else one.paid)
        or every later in at..parts.size { parts[later].fixture_id != one.fixture_id }
    }

    edit pool = pools.get(part.fixture_id) else panic("each match has a pool")
    paid = if part.earned is some(earned) and at < pool.last_at {
      min(earned, pool.left)
    } else {
      pool.left
    }

    pool.left -= paid
    credited.push(Part { ..part, paid })
  }

  credited
}

// A part is only overpaid if its whole match is priced and overpaid. It's only short if its match
// is short too, or can't be priced.
pub proof fn goes_by_the_whole_match(credited: [Part], parts: [Part], at: Int) {
  require is_spread(credited, parts) and 0 <= at < credited.size

  spec one = credited[at]
  spec is_priced = every part in credited {
    part.fixture_id != one.fixture_id or part.earned is not none
  }

  spec earned = credited.sum(part => if part.fixture_id == one.fixture_id {
    part.earned?.units else 0
  } else {
    0
  })

  claim if one.earned is some(own) and one.paid > own {
    is_priced and cents_paid(one.fixture_id, parts) > earned
  }

  claim if one.earned is some(own) and one.paid < own {
    not is_priced or cents_paid(one.fixture_id, parts) < earned
  }
}
