// Plans aquarium water changes. NOTES.md lists what must always hold, and this is what stops each
// from breaking:
// - A change is too large, its litres don't add up, its prediction isn't the mix, or it leaves the
//   water too soft. The claims in schedule.stet rule those out, and nitrate passing 100,000.
// - A new plan takes hardness above both its maximum and its first reading. A claim on
//   `planner.plan` rules that out, beyond what a measure of 0.01 can round.
// - A new plan lists a change that only waits for nitrate. A claim on `planner.plan` rules it out.
// - A keeper is asked for an amount that they can't measure. A claim in schedule.stet rules it out.
// - Build-up is counted for other days than the plan's. `State.save_plan` checks that they agree.
// - Upkeep lets the tank leave its ranges on some day, or would if it went on. The claims on
//   `planner.plan` and proofs/routine.stet rule that out.
// - A plan ends outside the target ranges. The claims on `planner.plan` rule that out, and
//   `State.save_plan` checks it.
// - A tank's reminders aren't those of its plan. reminder_rule.stet is proved of every change.
// - A mail asks for a change from an old plan or a past day. reminders.stet checks as it sends.
// - A replan's first mail doubles a change without warning. `State.save_plan` marks every replan.
// - Someone reads or changes another keeper's tank. access.stet and `State.rules` refuse that,
//   whichever route tries, and privacy.stet proves that no GET gives one away.

import cores
import settings
import system
import server/auth
import server/config
import server/http
import server/mail
import server/members
import server/private_rows
import server/saved_state
import ./access
import ./accounts
import ./downloads
import ./mailer
import ./privacy
import ./reminders
import ./state { database }
import ./tanks

// A saved plan can only be read for its keeper. That takes this claim and those in access.stet.
claim never uses private_rows.read_as except [
  access.viewer_for,
  access.writer_for,
  access.plan_to_mail,
]

fn add_routes(edit router: http.Router<Text>) {
  accounts.add_routes(edit router)
  tanks.add_routes(edit router)
  downloads.add_routes(edit router)
  reminders.add_jobs(edit router)
  router.health("/healthz", () => true)
}

fn sign_in(request: http.SignInRequest) -> auth.SignIn<Text> {
  members.identify_caller(request, database.members())
}

// HOSTS lists the names that the server answers to, and DATA is the folder for its data.
fn main() {
  system.private_file_modes()  // so that this machine's other users can't read what it saves
  host = settings.host("HOST") else "127.0.0.1"
  port = settings.port("PORT") else 8080

  http_config = http.Config {
    max_body: 65_536,
    logged_params: ["id"],  // The log shows each write's :id, so it mustn't be a secret.
  }

  // Check the settings first, since opening the data may upgrade it, and that can't be undone.
  http_config.validate(host)
  sender = mailer.sender_from_settings()
  _ = mailer.relay_from_settings()

  options = saved_state.Options { members: members.Options { names: :confirmed_emails } }
  with saved_state.Store = database.open(options) {
    // Up to four cores serve requests. They share the store, and each has its own relay.
    cores.each(config.core_count(port), _ => {
      with mail.Transport = mailer.relay_from_settings(), settings.Given = settings.give(sender) {
        http.serve(
          host,
          port,
          http_config,
          sign_in,
          http.coded_errors,
          add_routes,
          store: database.upkeep(),
        )
      }
    })
  }
}
