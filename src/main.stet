// Keeps an order book for each instrument of a sequenced feed, and resyncs it from a snapshot when
// it can't be trusted. Any number of replicas can share the database. NOTES.md lists the rules that
// must always hold.
import client
import cores
import settings { Given }
import system
import server/config
import server/db { Db }
import server/http
import ./access
import ./database
import ./feed
import ./operators
import ./recovery { Recovery }
import ./resync
import ./traders

fn add_routes(edit router: http.Router<Text>) {
  // A message's sequence already makes it safe to send again.
  router.ignore_idempotency_keys()

  feed.add_routes(edit router)
  traders.add_routes(edit router)
  operators.add_routes(edit router)
  router.background(() => resync.run(Given<Recovery>.get()))
  router.health("/healthz", () => true)
}

pub fn main() {
  system.private_file_modes()
  host = settings.host("HOST") else "127.0.0.1"
  port = settings.port("PORT") else 8080
  tokens = access.tokens_from_settings()
  recovery_server = recovery.from_settings()
  http_config = http.Config { max_body: 65_536 }

  // Check the settings first, since a migration can't be undone.
  http_config.validate(host)

  var opened = database.open()
  opened.migrate<database.Migrations>()

  with Given = settings.give(recovery_server) {
    cores.each(config.core_count(port), _ => {
      with Db = opened, Http = client.new_pool() {
        http.serve(
          host,
          port,
          http_config,
          request => access.sign_in(request, tokens),
          http.json_errors,
          add_routes,
        )
      }
    })
  }
}
