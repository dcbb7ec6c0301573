// The ways to start the real server on a simulated network, disk and clock. The tests that use them
// are in scenes/, with a file for each subject.
import server/scenarios

pub fn with_server(scenario: fn()) {
  scenarios.run(
    main,
    settings: ["OPERATOR_NAME=operator", "OPERATOR_PASSWORD=operator password"],
    scenario,
  )
}

// Saves what earlier releases did: two operators, a later member and no `operator_id`.
fn save_older_data() {
  with saved_state.Store = database.open() {
    members.add_admin_from_env("OPERATOR_NAME", "OPERATOR_PASSWORD", database, operator_role)
    members.add_admin_from_env("SECOND_NAME", "SECOND_PASSWORD", database, operator_role)
    database.change(rules.no_caller(), (_, tx) => {
      if tx.members.by_name("eve") is none {
        _ = members.add_account(edit tx, "eve", members.no_password(), database)
      }
    })

    database.close()
  }
}

fn upgraded_main() -> u8 {
  save_older_data() catch _ { return 1 }
  main()
}

pub fn with_older_data(scenario: fn()) {
  older = [
    "OPERATOR_NAME=operator",
    "OPERATOR_PASSWORD=operator password",
    "SECOND_NAME=second",
    "SECOND_PASSWORD=second password",
  ]

  scenarios.run(upgraded_main, settings: older, scenario)
}
