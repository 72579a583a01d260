// Inputs that several routes share.
import error
import server/http
import server/owned

pub type Name = Text
  where not it.is_blank() and it.char_count() <= 200, "must have 1 to 200 characters"

// A list's `after` and `limit`, from the query string.
pub type Paging = owned.Wanted<200>

pub type Days = Int where 1 <= it <= 366

// How far back a report looks.
pub data Period is http.Query { days: Days = 30 }

pub fn Period.start(self, now: Moment) -> Moment { now - @days * 24h }

// How far a caller's clock may be ahead of ours.
const clock_tolerance = 1m

// A time zone can put a time before this, where a reply couldn't show it in RFC 3339.
const year_0 = Moment.from_seconds(-62_167_219_200)

pub fn check_time(field: Str, at: Moment) {
  if at < year_0 {
    fail error.with_field(error.bad_request("is before year 0 in UTC"), field)
  }

  // A card that had moved in the future would ignore every scan until then.
  if at > Clock.now() + clock_tolerance {
    fail error.with_field(error.bad_request("is in the future"), field)
  }
}
