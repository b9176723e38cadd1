// Scenes run the real main on a simulated network, disk and clock.
import server/scenarios { kill, start }
import ./account { joined }  // so that stet eval has it

pub fn play(scene: fn()) { play_with(main, scene) }

// Starts the server and runs a scene. Put any settings that the server needs here, as in "LIMIT=5".
pub fn play_with(server: concurrent fn() -> u8, scene: fn()) {
  settings: [Str] = [
    "ADMIN_EMAIL=admin@example.com",
    "ADMIN_PASSWORD=a-password",
    "SMTP={scenarios.mail_relay_address("smtp")}",
    "MAIL_FROM=app@example.com",
    "SITE_URL=https://app.example",
  ]

  scenarios.run(server, settings: settings, scene)
}

// Kills the server, as a crash would, and starts it again at once on the same data.
pub fn restart() {
  kill()
  start([])
}
