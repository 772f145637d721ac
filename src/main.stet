// A register of river finds, which joins fragments into objects and separates them again. Any
// number of copies can share the database. NOTES.md lists the rules that must always hold.
//
// - attribution, attribution_rights, objects, joints, splitting, fit_status and licences are the
//   rules, with no I/O.
// - accounts, fragments, corrections, find_spots, edges, candidates, fits and catalogue have the
//   routes.
// - register loads and saves objects, access says who reaches which rows, and database has the
//   tables.
// - fit_sides looks fits up by either edge, for edges and candidates.
// - turns keeps one account's requests from crowding out the others'.
//
// A module's tests are beside it, and some others are about the whole server:
// - main.tests compares it with the plain register in model.tests, by way of comparison.tests and
//   the random steps in histories.tests.
// - crashes, lists, repeats and upgrades each test what they're named for.
// - scene and samples have the helpers that tests share.

import cores
import keys
import settings
import system
import server/config
import server/db { Db, Tx }
import server/http
import server/slots
import ./access { Bearer, Role }
import ./accounts
import ./database
import ./fragments
import ./corrections
import ./find_spots
import ./edges
import ./candidates
import ./fits
import ./catalogue
import ./turns
import ./register

// A find spot only reaches a reply by way of the functions whose claims say who is shown it. Apart
// from that, only a search by place reads one, to narrow these two lists.
claim never uses access.visible_find_spots except [find_spots.load, find_spots.Search.fragments_for]

claim never uses find_spots.Search.fragments_for except [
  fragments.list_fragments,
  candidates.list_candidates,
]

claim never uses access.own_find_spots except [find_spots.add, find_spots.replace_find_spot]
claim never uses find_spots.load except [fragments.show_fragment, fragments.list_fragments]
claim never uses find_spots.Loaded.shown_to except [fragments.Fragment.shown_to]

// No route changes a fit's status until its caller has been judged, in the same transaction.
claim before access.fits_to_decide inside db.change { fits.find_to_decide returned _ }
claim never uses access.own_fits except [fits.propose]

// No route changes a measurement until its caller has been judged, and no join or split does.
claim before access.measurements_to_change(user) inside db.change {
  edges.find_to_measure(_, user, _) returned _
}

claim never uses access.measurements_to_change except [edges.measure, edges.remove_measurement]

// Only one route corrects a fragment, and only the function whose claim says who may change an
// attribution passes that on to the object.
claim never uses access.fragments_to_correct_or_measure except [
  corrections.correct_fragment,
  access.measurements_to_change,
]

claim never uses register.reassess except [corrections.save_correction]

// No route corrects or regroups a fragment until it has locked the objects, in the same
// transaction.
claim before corrections.save_correction inside db.change { register.lock_objects_of returned _ }
claim before access.fragments_to_regroup inside db.change { register.lock_objects_of returned _ }

fn add_routes(edit router: http.Router<Bearer>) {
  accounts.add_routes(edit router)
  fragments.add_routes(edit router)
  corrections.add_routes(edit router)
  find_spots.add_routes(edit router)
  edges.add_routes(edit router)
  candidates.add_routes(edit router)
  fits.add_routes(edit router)
  catalogue.add_routes(edit router)
  router.health("/healthz", () => true)
}

const max_body = 65_536

// HOSTS lists the names that the server answers to, and DATABASE_URL names the database.
pub fn main() {
  system.private_file_modes()  // so that this machine's other users can't read what it saves
  host = settings.host("HOST") else "127.0.0.1"
  port = settings.port("PORT") else 8080
  admin_token = Keys.get("ADMIN_TOKEN") else fail config.invalid("ADMIN_TOKEN", "it isn't set")
  if not keys.has_min_size(admin_token, 16) {
    fail config.invalid("ADMIN_TOKEN", "it's under 16 bytes, so it could be guessed")
  }

  http_config = http.Config { max_body, staff_role: Int(Role.officer) }

  // Check the settings first, since a migration can't be undone.
  http_config.validate(host)

  // Transactions behave as if they ran one at a time, across all copies of the server. So what a
  // handler has checked is still true when it commits.
  var opened = db.open_from_settings(db.all_serializable())
  opened.migrate<database.Migrations>()

  with slots.Slots = slots.SlotTable.new() {
    cores.each(config.core_count(port), _ => {
      with Db = opened {
        http.serve(
          host,
          port,
          http_config,
          request => access.sign_in(request, admin_token),
          http.json_errors,
          add_routes,
          order: turns.ByAccount { max_body },
        )
      }
    })
  }
}
