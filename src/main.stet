// Starts the server, which embeds the built page. Its settings are HOST, PORT, HOSTS, DATA,
// STET_BEHIND_PROXY, ADMIN_EMAIL, ADMIN_PASSWORD and those in mail_settings.stet.

import cores
import settings
import system
import server/backend
import server/built_page
import server/compression
import server/config
import server/earlier_pages
import server/http
import server/private_rows
import server/saved_state
import ./access
import ./desk
import ./handover
import ./old_mail
import ./people
import ./privacy
import ./profile
import ./routes
import ./state { database }

// No other code can look inside a saved address.
claim never uses private_rows.read_as except [access.addressee, access.own_address]

// Those two are only reached by the four exports that privacy.stet covers. Nor can other code test
// a guess at an address, since it can't make one to compare.
claim never uses access.addressee except [desk.mine, handover.mark_sent]
claim never uses access.own_address except [profile.mine, profile.save]
claim never uses private_rows.Private.new except [profile.save]

// Nor can another file call one of those four, and show or save the address that it returns.
// These let off the other exports in the same files, so privacy.tests watches those.
claim never uses desk.mine except [desk.add_routes]
claim never uses handover.mark_sent except [handover.add_routes]
claim never uses profile.mine except [profile.add_routes]
claim never uses profile.save except [profile.add_routes]

fn main() {
  system.private_file_modes()  // so that this machine's other users can't read what it saves
  host = settings.host("HOST") else "127.0.0.1"
  port = settings.port("PORT") else 8080
  routes.config().validate(host)  // so that a bad setting stops it before it upgrades the data
  var page = built_page.load()
  with saved_state.Store = database.open(state.store_options) {
    // After a deploy, a returning visitor then downloads only what has changed in the scripts.
    earlier_pages.remember(edit page, database.upload_folder().path)
    people.add_first_admin()
    old_mail.line_up()

    // Up to four cores serve requests. They share what's provided above, and each has its own
    // copy of anything that's created inside this call (stet doc SERVICE.cores).
    cores.each(config.core_count(port), _ => {
      http.serve(
        host,
        port,
        routes.config(),
        routes.identify,
        backend.error_response,
        store: database.upkeep(),
        router => {
          routes.add(edit router)

          router.public_page("GET /*", page)
          router.health("/healthz", () => true)
        },
        order: compression.Gzipped(),
      )
    })
  }
}
