// Starts the server, which embeds the built page. Its settings are HOST, PORT, HOSTS, DATA,
// STET_BEHIND_PROXY, ADMIN_EMAIL, ADMIN_PASSWORD and those in mail_settings.stet.

import calls
import cores
import settings
import system
import server/attachments
import server/backend
import server/built_page
import server/compression
import server/config
import server/earlier_pages
import server/http
import server/members
import server/private_rows
import server/saved_state
import ./access
import ./offer
import ./people
import ./privacy
import ./roles { Role }
import ./routes
import ./state { database }
import ./steps

// Only these can look inside a private row. The first has a claim about whom it reads for, and the
// second only says whether a change may be saved.
claim never uses private_rows.read_as except [access.Caller.open, state.State.rules]

// No route takes a step without asking what the person saw, or makes that up for them.
claim never uses offer.Offer.after except [steps.decide, steps.revise]
claim never uses calls.Seen.of

// The first two end a person's unused invitations. The last sets only an invitee's role.
claim never uses members.disable except [people.set_disabled]
claim never uses members.set_role except [people.set_role, people.Invitation.save]

// Users sign in with an email address that they've shown is theirs. Their session is in a cookie.
const store_options: saved_state.Options = saved_state.Options {
  members: members.Options {
    token_transport: :cookie,
    names: :confirmed_emails,
    // So that an admin who leaves can be removed by another.
    top_role: Role.admin.rank(),
  },

  // Anyone can join, so nobody may be able to fill the disk alone.
  files: attachments.Options { max_bytes_per_owner: 500_000_000, max_files_per_owner: 200 },
}

fn main() {
  system.private_file_modes()  // so that this machine's other users can't read what it saves
  host = settings.host("HOST") else "127.0.0.1"
  port = settings.port("PORT") else 8080
  routes.config().validate(host)  // so that a bad setting stops it before it upgrades the data
  var page = built_page.load()
  with saved_state.Store = database.open(store_options) {
    // After a deploy, a returning visitor then downloads only what has changed in the scripts.
    earlier_pages.remember(edit page, database.upload_folder().path)
    people.add_first_admin()

    // Up to four cores serve requests. They share what's provided above, and each has its own
    // copy of anything that's created inside this call (stet doc SERVICE.cores).
    cores.each(config.core_count(port), _ => {
      http.serve(
        host,
        port,
        routes.config(),
        routes.identify,
        backend.error_response,
        store: database.upkeep(),
        router => {
          routes.add(edit router)

          router.public_page("GET /*", page)
          router.health("/healthz", () => true)
        },
        order: compression.Gzipped(),
      )
    })
  }
}
