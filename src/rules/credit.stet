// An official's appointments to one fixture on one day are one match. A payment's line names just
// one of them, which a move may since have ended, so it's credited to the match as a whole.
import ./prices { Euro }

// One appointment's fee, or its travel. `earned` is none while a price is missing, and `paid` is
// the sum of the payments' lines that name the appointment.
pub data Part { fixture_id: Int, earned: Euro?, paid: Euro }

// A part, with the amount of its whole match's pay that counts as its own.
pub data Credit { fixture_id: Int, earned: Euro?, amount: Euro }

// Whether this has had too much, while `other` is short or can't be priced.
spec fn Credit.is_at_odds_with(self, other: Credit) -> Bool {
  @earned is some(own)
    and @amount > own
    and not (other.earned is some(earned) and other.amount >= earned)
}

spec fn cents_paid(fixture_id: Int, parts: [Part]) -> Int {
  parts.sum(part => if part.fixture_id == fixture_id { part.paid.units } else { 0 })
}

spec fn cents_credited(fixture_id: Int, credits: [Credit]) -> Int {
  credits.sum(one => if one.fixture_id == fixture_id { one.amount.units } else { 0 })
}

// What a match has been paid and not yet credited with, and where its last part is.
data Pool { left: Euro, last_at: Int }

fn pools_by_fixture(parts: [Part]) -> Map<Int, Pool> {
  claim every at, part in parts {
    result.get(part.fixture_id) is some(pool) and at <= pool.last_at
  }

  claim every id, pool in result {
    pool.left.units == cents_paid(id, parts) and parts.get(pool.last_at)?.fixture_id == some(id)
  }

  var pools = Map<Int, Pool>()
  for at, part in parts {
    invariant every id: Int {
      (pools.get(id)?.left else 0).units == cents_paid(id, parts[..at])
    }

    invariant every id, pool in pools { parts.get(pool.last_at)?.fixture_id == some(id) }
    invariant every done in 0..at {
      pools.get(parts[done].fixture_id) is some(pool) and done <= pool.last_at
    }

    edit pool = pools.get_or_insert(part.fixture_id, Pool { left: 0, last_at: at })
    pool.left += part.paid
    pool.last_at = at
  }

  pools
}

// Whether each match's parts have just what it's been paid between them, and none has too much
// unless they all have enough.
pub spec fn is_spread(credits: [Credit], parts: [Part]) -> Bool {
  credits.size == parts.size
    and (every id: Int { cents_credited(id, credits) == cents_paid(id, parts) })
    and every at, one in credits {
      one.fixture_id == parts[at].fixture_id
        and one.earned == parts[at].earned
        and (one.amount >= 0 or cents_paid(one.fixture_id, parts) < 0)
        and every other in credits {
          one.fixture_id != other.fixture_id or not one.is_at_odds_with(other)
        }
    }
}

// Spreads what each of a day's matches has been paid over its parts. Each takes up to what it has
// earned, and the rest stays with one that can't be priced, or else with the last.
pub fn spread(parts: [Part]) -> List<Credit> {
  proved require every part in parts { (part.earned else 0) >= 0 }
  claim is_spread(result, parts)

  var pools = pools_by_fixture(parts), credits = List<Credit>()
  spec full = pools
  for at, part in parts {
    invariant every id, was in full {
      pools.get(id) is some(pool)
        and pool.last_at == was.last_at
        and pool.left.units == cents_paid(id, parts) - cents_credited(id, credits)
    }

    invariant every id: Int {
      cents_credited(id, credits) == cents_paid(id, parts)
        or any later in at..parts.size { parts[later].fixture_id == id }
    }

    invariant every id: Int {
      cents_paid(id, parts) < 0 or cents_credited(id, credits) <= cents_paid(id, parts)
    }

    invariant every one in credits {
      (one.earned is some(own) and one.amount >= own)
        or cents_credited(one.fixture_id, credits) == cents_paid(one.fixture_id, parts)
    }

    invariant every one in credits {
      one.amount <= (one.earned else one.amount)
        or every later in at..parts.size { parts[later].fixture_id != one.fixture_id }
    }

    edit pool = pools.get(part.fixture_id) else panic("each match has a pool")
    amount = if part.earned is some(earned) and at < pool.last_at {
      min(earned, pool.left)
    } else {
      pool.left
    }

    pool.left -= amount
    credits.push(Credit { fixture_id: part.fixture_id, earned: part.earned, amount })
  }

  credits
}

// A part is only overpaid if its whole match is priced and overpaid. It's only short if its match
// is short too, or can't be priced.
pub proof fn goes_by_the_whole_match(credits: [Credit], parts: [Part], at: Int) {
  require is_spread(credits, parts) and 0 <= at < credits.size

  spec one = credits[at]
  spec is_priced = every part in credits {
    part.fixture_id != one.fixture_id or part.earned is not none
  }

  spec earned = credits.sum(part => if part.fixture_id == one.fixture_id {
    part.earned?.units else 0
  } else {
    0
  })

  claim if one.earned is some(own) and one.amount > own {
    is_priced and cents_paid(one.fixture_id, parts) > earned
  }

  claim if one.earned is some(own) and one.amount < own {
    not is_priced or cents_paid(one.fixture_id, parts) < earned
  }
}
