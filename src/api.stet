// The inputs and replies that several routes share.
import json { Json }
import sql { Row }
import time { Date }
import unicode
import server/http
import server/owned

pub type Name = Text
  where it.char_count() <= 100 and not unicode.trim(it).is_empty(), "must have 1 to 100 characters"

pub data Named is Json { name: Name }

// Reads a list's `after` and `limit` from the query string.
pub type Paging = owned.Wanted<200>

// The match days that a list covers, including both ends.
pub data Period is http.Query {
  from: Date = Date { year: 1, month: 1, day: 1 },
  to: Date = Date { year: 9999, month: 12, day: 31 },
}

pub data Added is Json, Row { id: Int }
