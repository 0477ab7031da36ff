// Scenes run the real main on a simulated network, disk and clock.
import tasks
import server/scenarios { Call }
import ../share/span { day }
import ./account { joined }  // so that stet eval has it

// Starts the server and runs a scene. Put any settings that the server needs here, as in "LIMIT=5".
pub fn play(scene: fn()) {
  settings: [Str] = [
    "ADMIN_EMAIL=admin@example.com",
    "ADMIN_PASSWORD=a-password",
    "SMTP={scenarios.mail_relay_address("smtp")}",
    "MAIL_FROM=app@example.com",
    "SITE_URL=https://app.example",
  ]

  scenarios.run(main, settings: settings, scene)
}

// Sets the server's clock to a time in UTC. A session lasts 30 days, so people may have to sign in
// again.
pub fn skip_to(date: Str, time: Duration) {
  scenarios.move_clock(
    Duration.from_ms((day(date).start_of_day() + time).ms() - scenarios.checkpoint().at)
  )
}

// Sends the calls at the same time, and returns whether each one worked. Inside `simulate`, they're
// tried in many orders.
pub fn race(calls: [Call]) -> List<Bool> {
  tasks.map_index(calls.size, i => calls[i].send().status() == 200)
}
