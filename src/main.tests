// Scenes run the real main on a simulated network, disk and clock.
import server/scenarios
import ./lab { joined }  // so that stet eval has it

// Starts the server and runs a scene.
pub fn play(scene: fn()) { scenarios.run(main, settings: scene_settings(), scene) }

// Starts it on a store that an earlier scene saved. Every scene sends the same idempotency keys, so
// this waits for the saved ones to expire.
pub fn play_on(saved: [u8], scene: fn()) {
  scenarios.run(main, settings: scene_settings(), files: [("data/state.1", saved)], () => {
    scenarios.wait(2 * scenarios.day)
    scene()
  })
}

// Put any settings that the server needs here, as in "LIMIT=5".
fn scene_settings() -> List<Text> {
  [
    "ADMIN_EMAIL=keeper@example.com",
    "ADMIN_PASSWORD=a-password",
    "SMTP={scenarios.mail_relay_address("smtp")}",
    "MAIL_FROM=app@example.com",
    "SITE_URL=https://app.example",
  ]
}

// A simulation tries fewer orders if its runs are long. So this serves the same routes on several
// cores, as `main` does, but leaves out the page.
pub fn play_without_page(scene: fn()) { play_with(routes.config(), scene) }

// With little memory for each request, a small log can stand in for a large one.
pub fn play_with_little_memory(scene: fn()) {
  play_with(http.Config { ..routes.config(), memory: 2 << 20 }, scene)
}

fn play_with(limits: http.Config, scene: fn()) {
  scenarios.run(() => {
    serve_routes(limits) catch e { panic("the server failed: {e}") }
    0
  }, settings: scene_settings(), scene)
}

fn serve_routes(limits: http.Config) {
  port = settings.port("PORT") else 8080
  with saved_state.Store = database.open(state.store_options) {
    people.add_first_keeper()
    cores.each(config.core_count(port), _ => {
      http.serve(
        "127.0.0.1",
        port,
        limits,
        routes.identify,
        backend.error_response,
        store: database.upkeep(),
        router => routes.add(edit router),
      )
    })
  }
}
