// A service that tells a designer whether a perfume bottle can be made, and at what price.
//
// What must never happen, and what stops it:
// - A bottle is quoted though it's too small, has under 3 % of air, pinches to a narrow throat, has
//   too sharp a corner, has the wrong neck anywhere in its top 3 mm or breaks another limit, or at
//   the wrong price. See the claims on `Terms.judge`.
// - A bottle is declined for a thick base or dish, or for a wall that's thicker than its height
//   above the table. See those claims too.
// - Glass is free because one tier forgot its price. `glassmakers.check_glass_prices` refuses that.
// - A report drops a verdict, or puts it under the wrong name. See the claims on `access.offers`,
//   `reports.of_bottle` and the handlers in designers.stet and trials.stet.
// - A glassmaker who was removed still quotes. See the claim on `access.offers`.
// - A glassmaker sees or changes another's terms. See privacy.stet, the claims below and in
//   access.stet, and `State.rules`.
// - A glassmaker's trial shows a rival's verdict, or isn't the one that a designer would get from
//   them. See the claims on `access.trial_offers`, and privacy.stet.
// - A glassmaker becomes a designer, and so sees rivals' quotes. `State.rules` refuses that.
// - A glassmaker is the operator, and so admits a designer of their own. `State.rules` refuses that
//   too.
// - An earlier operator lists, admits or removes anyone. Their routes take an `access.Operator`,
//   and see `State.rules` and the claim on `participants.remove`.
// - The server starts under a member's name, with the old operator still in charge. `main` fails
//   first.
// - An old password or an earlier session outlasts a change. `members.new_password` ends both.
// - A sketch whose shapes cross is accepted, even at a corner alone. Only a `Bottle` is saved or
//   measured, and it has claims.
// - Someone else sees or changes a designer's sketch. See access.stet's claims and `State.rules`.
// - A trial saves or changes anything. Its route is a `read`, which can't.

import cores
import settings
import system
import server/auth
import server/config
import server/http
import server/members
import server/private_rows
import server/rules
import server/saved_state
import ./access
import ./accounts
import ./designers
import ./glassmakers
import ./participants
import ./privacy
import ./state { database, operator_role }
import ./trials

// These are the only ways to look inside a private row, and each has a claim about whom it lets in.
claim never uses private_rows.read_as except [access.designer_for, access.own_terms, access.offers]

// No other code can put a sketch in a row, so only one that makes a Bottle is saved.
claim never uses private_rows.Private.new except [designers.save_bottle, glassmakers.save_terms]

fn add_routes(edit router: http.Router<Text>) {
  accounts.add_routes(edit router)
  participants.add_routes(edit router)
  designers.add_routes(edit router)
  glassmakers.add_routes(edit router)
  trials.add_routes(edit router)
  router.health("/healthz", () => true)
}

fn sign_in(request: http.SignInRequest) -> auth.SignIn<Text> {
  members.identify_caller(request, database.members())
}

// HOSTS lists the names that the server answers to, and DATA is the folder for its data.
// OPERATOR_NAME and OPERATOR_PASSWORD make the operator's account, and retire any earlier one.
fn main() {
  system.private_file_modes()  // so that this machine's other users can't read what it saves
  host = settings.host("HOST") else "127.0.0.1"
  port = settings.port("PORT") else 8080

  http_config = http.Config {
    max_body: 256 << 10,  // room for 200 sections, however they're indented
    staff_role: operator_role,
    logged_params: ["id"],  // The log shows each write's :id, so it mustn't be a secret.
  }

  // Check the settings first, since opening the data may upgrade it, and that can't be undone.
  http_config.validate(host)
  with saved_state.Store = database.open() {
    if settings.text("OPERATOR_NAME") is some(name) and access.is_taken(database.members(), name) {
      fail settings.invalid("OPERATOR_NAME", "that name is taken by a member who isn't an operator")
    }

    members.add_admin_from_env_with(
      "OPERATOR_NAME",
      "OPERATOR_PASSWORD",
      database,
      operator_role,
      (draft, added) => { draft.state.hand_over(added) },
    )

    if database.state().operator_id is none {
      database.change(rules.no_caller(), (saved, tx) => saved.find_operator(tx.members))
    }

    // Up to four cores serve requests. They share what's provided above, and each has its own
    // copy of anything that's created inside this call.
    cores.each(config.core_count(port), _ => {
      http.serve(
        host,
        port,
        http_config,
        sign_in,
        http.coded_errors,
        add_routes,
        store: database.upkeep(),
      )
    })
  }
}
