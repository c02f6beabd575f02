// Scenes run the real main on a simulated network, disk and clock.
import server/scenarios
import ./helpers/users { secretary, usual_password }  // The first is there for stet eval.

// Starts the server and runs a scene.
pub fn play(scene: fn()) {
  settings: [Str] = [
    "ADMIN_EMAIL=secretary@example.com",
    "ADMIN_PASSWORD={usual_password}",
    "SMTP={scenarios.mail_relay_address("smtp")}",
    "MAIL_FROM=app@example.com",
    "SITE_URL=https://app.example",
  ]

  scenarios.run(main, settings: settings, scene)
}
