// A service that works out when a game may next be discounted. README.md describes its routes.
//
// What must never happen, and what stops it:
// - Someone other than staff changes the policy. `State.rules` stops that.
// - Someone reads or changes another developer's plans. The first claim below and `State.rules`
//   rule that out, and `plans_stay_out_of_the_offer` covers the shop window.
// - A sale runs during a wait. Calendar's claims rule that out, and `State.rules` checks its waits.
// - A season's waits help a sale that they shouldn't. `seasons_forgive_only_what_came_before` rules
//   that out, and `State.rules` stops an extension from carrying them out of the season.
// - A sale is accepted for, or extended to, longer than staff allow. `State.rules` stops that.
// - An accepted sale is dropped, or altered but for days added at its end. `State.rules` and the
//   claims on Calendar below rule that out.
// - A withdrawn sale runs past that night. `State.rules` stops that, as `withdrawals_are_final`
//   shows.
// - A refusal gives a false reason. Each edit's claims rule that out, in the terms of reasons.stet.
//   Its wording is only tested.
// - A bundle's sale misses one of its games. `State.rules` stops that.
// - A saving is overstated. The claims of `offers.offer` rule that out.
// - A sale at its `percent_for_saving` shows none. `least_percent` claims otherwise, given prices
//   that are only tested.
// - A sale is refused on dates that were shown as eligible. `eligibility.windows` and
//   `seasons.book_days_left` claim otherwise.
// - A change on its last day costs a sale. `planned_changes` and `prospects` claim otherwise.
// - An earlier launch changes what a game launches at, or where. Calendar's claims rule that out.
// - A game's past prices are rewritten. `State.rules` stops that.
// - The store loses all of its staff. The last claims below leave one way out, which checks first.

import cores
import settings
import system
import server/auth
import server/config
import server/http
import server/members
import server/private_rows
import server/saved_state
import ./access
import ./accounts
import ./bundle_routes
import ./calendar { Calendar }
import ./eligibility_routes
import ./game_routes
import ./offer_routes
import ./policy_routes
import ./sale_routes
import ./state { database, staff_role }

// A developer's rows can only be opened through the functions listed here.
claim never uses private_rows.read_as except [
  access.viewer_for,
  access.writer_for,
  access.public_offer,
  state.State.rules,
]

// `State.rules` lets a change withdraw or extend a sale, but can't tell whether that's what was
// asked for. Nothing else alters a sale, takes it out of a calendar, or makes an empty one in its
// place.
claim never uses Calendar.withdraw except [sale_routes.withdraw_game, sale_routes.withdraw_bundle]
claim never uses Calendar.extend except [sale_routes.extend_game, sale_routes.extend_bundle]
claim never uses Calendar.new except [game_routes.add_game]

// Each of these could take away the last member of staff.
claim never uses members.remove_account except [accounts.remove_unless_last_staff]
claim never uses members.disable
claim never uses members.set_role

fn add_routes(edit router: http.Router<Text>) {
  accounts.add_routes(edit router)
  policy_routes.add_routes(edit router)
  game_routes.add_routes(edit router)
  bundle_routes.add_routes(edit router)
  sale_routes.add_routes(edit router)
  offer_routes.add_routes(edit router)
  eligibility_routes.add_routes(edit router)
  router.health("/healthz", () => true)
}

fn sign_in(request: http.SignInRequest) -> auth.SignIn<Text> {
  members.identify_caller(request, database.members())
}

// HOSTS lists the names that the server answers to, and DATA is the folder for its data.
// ADMIN_NAME and ADMIN_PASSWORD add a member of staff.
fn main() {
  system.private_file_modes()  // so that this machine's other users can't read what it saves
  host = settings.host("HOST") else "127.0.0.1"
  port = settings.port("PORT") else 8080

  http_config = http.Config {
    max_body: 65_536,
    staff_role,
    logged_params: ["id"],  // The log shows each write's :id, so it mustn't be a secret.
  }

  // Check the settings first, since opening the data may upgrade it, and that can't be undone.
  http_config.validate(host)
  with saved_state.Store = database.open() {
    members.add_admin_from_env("ADMIN_NAME", "ADMIN_PASSWORD", database, role: staff_role)

    // Up to four cores serve requests. They share what's provided above, and each has its own
    // copy of anything that's created inside this call.
    cores.each(config.core_count(port), _ => {
      http.serve(
        host,
        port,
        http_config,
        sign_in,
        http.coded_errors,
        add_routes,
        store: database.upkeep(),
      )
    })
  }
}
