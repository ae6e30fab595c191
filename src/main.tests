// A scene runs the real main on a simulated network, disk and clock. This is where `stet eval`
// looks for the way to start one, and the other helpers are in helpers/.
import server/scenarios
import ./helpers/accounts  // so that stet eval has it
import ./helpers/calendar  // so that stet eval has it
import ./helpers/sheet     // so that stet eval has it
import ./helpers/village   // so that stet eval has it

// Starts the server and runs a scene.
pub fn play(scene: fn()) {
  scenarios.run(main, settings: settings_for(scenarios.mail_relay_address("smtp")), scene)
}

// Put any settings that the server needs here, as in "LIMIT=5".
pub fn settings_for(relay: Str) -> List<Text> {
  [
    "ADMIN_EMAIL=librarian@example.com",
    "ADMIN_PASSWORD=a-password",
    "SMTP={relay}",
    "MAIL_FROM=app@example.com",
    "SITE_URL=https://app.example",
  ]
}
