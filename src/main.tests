// Starts the real server for the scenes in src/scenes/. It has a simulated network, disk and clock,
// which starts just after 09:00 on 2027-03-01.
import server/scenarios { start }

const admin_settings = ["ADMIN_NAME=root", "ADMIN_PASSWORD=root has a secret"]

pub fn with_server(scenario: fn()) { scenarios.run(main, settings: admin_settings, scenario) }

// The same, once `older` has run on its disk, as an older version would have.
pub fn with_old_data(older: fn(Str) -> u8, scenario: fn()) {
  scenarios.run(main, autostart: false, settings: admin_settings, other_programs: older, () => {
    expect scenarios.run_command("", program: "older").exit_code == 0
    start([])
    scenario()
  })
}
