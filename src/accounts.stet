// Signing up, logging in and leaving. A keeper is named by their email address, and has to show
// that it's theirs, or anyone could have a year of reminders sent to a stranger.
import error
import json { Json }
import smtp
import server/account
import server/email_codes
import server/http { Anyone, NoLimit, Request, Response, SignedIn }
import server/jobs
import server/mail
import server/members
import server/password_reset
import server/saved_state
import server/verbs { Verbs }
import ./mailer
import ./state { database, State }

// The library limits the rate of each public route here.
pub fn add_routes(edit router: http.Router<Text>) {
  router.write("POST /codes", request_sign_up_code)
  router.write("POST /forgot", request_reset_code)
  router.write("POST /logout", log_out)

  // These hash a password, so they get a longer time limit.
  router.with(members.slow, group => {
    group.write("POST /join", join)
    group.write("POST /login", log_in)
    group.write("POST /reset", reset_password)
    group.write("DELETE /me", leave)
  })

  router.background(() => email_codes.send_codes(database, mail_sign_up_code))
  router.background(() => password_reset.mail_codes(mailer.sender().as_str(), database, reset_text))
  members.on_removed(edit router, database, State.remove_member)
}

data AddressForm is Json { email: Text }
data JoinForm is Json { email: Text, password: account.Password, code: Text }
data LoginForm is Json { email: Text, password: account.Password }
data ResetForm is Json { code: Text, password: account.Password }

fn request_sign_up_code(_: Anyone<NoLimit>, request: Request, form: AddressForm) -> Response {
  email_codes.request(request, form.email, database)
  http.empty(202)
}

fn mail_sign_up_code(address: smtp.Address, code: Str) {
  text = "To sign up for the Water Change Planner, use this code within an hour: {code}\n"

  // Each try has a new code, so there's no key to mark it as a repeat.
  jobs.require_sent(mail.try_send("", mailer.message(address, "Your sign-up code", text)))
}

fn join(_: Anyone<NoLimit>, request: Request, form: JoinForm) -> Response {
  // Check this first, or the sign-up's 409 would tell anyone which addresses have accounts.
  if not email_codes.is_valid(form.email, form.code, database) {
    fail error.forbidden(code: "bad_code")
  }

  login = members.Login(form.email, form.password)
  members.sign_up_and_log_in(request, login, database, (saved_state.Draft { tx, .. }, member) => {
    email_codes.confirm(edit tx, member.owner(), form.code, database)
    http.json(201, json.object().put("id", member.id).finish())
  })
}

fn log_in(_: Anyone<NoLimit>, request: Request, form: LoginForm) -> Response {
  members.log_in(request, members.Login(form.email, form.password), database, (_, member) => {
    http.json(200, json.object().put("id", member.id).finish())
  })
}

fn log_out(caller: SignedIn<Text>, request: Request) -> Response {
  members.log_out(request, caller, database)
}

fn request_reset_code(_: Anyone<NoLimit>, request: Request, form: AddressForm) -> Response {
  password_reset.request_code(request, form.email, database)
  http.empty(202)
}

fn reset_text(code: Str) -> Text {
  "To choose a new password for the Water Change Planner, use this code within an hour: {code}\n"
}

fn reset_password(_: Anyone<NoLimit>, request: Request, form: ResetForm) -> Response {
  password_reset.finish(request, form.code, form.password, database, (_, _) => http.empty(204))
}

// Ten minutes after logging in, a keeper has to send their password to do this.
fn leave(caller: SignedIn<Text>, request: Request) -> Response {
  password = account.password_if_sent(request)
  members.delete_account(request, caller, password, database, password_grace: 600s)
}
