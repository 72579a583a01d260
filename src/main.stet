// Follows reusable parts bins around a factory. NOTES.md lists what must always hold, and README.md
// says what checks each rule. Any number of copies can share the database.

import cores
import keys
import settings
import system
import server/config
import server/db { Db }
import server/http
import ./access
import ./accounts
import ./calendars
import ./cards
import ./database
import ./factories
import ./kanban
import ./loops
import ./missing
import ./recommendations
import ./reductions
import ./refills
import ./scans
import ./stock
import ./trip_times

// Whichever route saves a card's state, a scan or a retirement made that state.
claim before cards.save(_, _, _, state) inside db.change {
  any kanban.State.apply(made, _, _) returned _ { made == state }
    or any kanban.State.retire(made) returned _ { made == state }
}

// It follows the state that was read in the same request.
claim before cards.save(_, _, card, state) inside db.change {
  last cards.find returned card and state.follows(card.state.value)
}

// Whichever route judges a scan has looked for it in that card's list, and goes by what it found.
claim before kanban.State.apply(_, scan, is_listed) inside db.change {
  last cards.find returned card and last scans.is_listed(_, _, card, scan) returned is_listed
}

// No route can go around `save`. Those in access only read cards, and those in missing only count
// overtakings.
claim never uses access.editable_cards except [
  access.cards,
  access.scans,
  cards.insert,
  cards.save,
  missing.record_move,
  missing.mark_found,
]

// A refill is only ordered for a card that's new, or that a scan has just emptied.
claim before refills.order(_, _, card, is_first_fill) inside db.change {
  if is_first_fill {
    last cards.insert returned card
  } else {
    last cards.apply_scan returned scanned and scanned.0 == :ordered and scanned.1 == card
  }
}

fn add_routes(edit router: http.Router<Text>) {
  factories.add_routes(edit router)
  accounts.add_routes(edit router)
  calendars.add_routes(edit router)
  loops.add_routes(edit router)
  cards.add_routes(edit router)
  reductions.add_routes(edit router)
  refills.add_routes(edit router)
  scans.add_routes(edit router)
  missing.add_routes(edit router)
  stock.add_routes(edit router)

  // A year of a busy loop is half a million trips, and sorting their times nears the usual CPU
  // limit.
  router.with(http.Options { cpu: 1s }, reports => trip_times.add_routes(edit reports))

  // Replaying such a year by a calendar takes most of a second, and a page has up to 20 loops. One
  // with too many trips meets the memory limit long before this, and gets 507.
  router.with(http.Options { cpu: 30s }, reports => recommendations.add_routes(edit reports))

  router.health("/healthz", () => true)
}

// HOSTS lists the names that the server answers to, and DATABASE_URL names the database.
pub fn main() {
  system.private_file_modes()  // so that this machine's other users can't read what it saves
  host = settings.host("HOST") else "127.0.0.1"
  port = settings.port("PORT") else 8080
  admin_token = Keys.get("ADMIN_TOKEN") else fail config.invalid("ADMIN_TOKEN", "it isn't set")
  if not keys.has_min_size(admin_token, 16) {
    fail config.invalid("ADMIN_TOKEN", "it's under 16 bytes, so it could be guessed")
  }

  http_config = http.Config { max_body: 65_536, staff_role: access.integrator_rank }

  // Check the settings first, since a migration can't be undone.
  http_config.validate(host)

  // A factory's writes take turns, since admitting a member locks their factory (access.stet).
  // Scans in one loop touch the same rows, so at serializable they would keep conflicting.
  var opened = db.open_from_settings(db.all_read_committed())
  opened.migrate<database.Migrations>()

  cores.each(config.core_count(port), _ => {
    with Db = opened {
      http.serve(
        host,
        port,
        http_config,
        request => access.sign_in(request, admin_token),
        http.json_errors,
        add_routes,
      )
    }
  })
}
