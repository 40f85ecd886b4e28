// Mails a keeper on each change day. When a saved reminder comes due, it becomes a job, which is
// tried until the relay takes the mail or the mail is no longer wanted.
import error
import smtp
import server/http
import server/jobs
import server/mail
import server/saved_state { Tx }
import ./access
import ./calendar
import ./mailer
import ./state { database, Plan, ReminderKey, ReminderMail, State }

data ReminderMails {}

ReminderMails is jobs.Queue {
  name = "reminders"
  Value = ReminderMail
}

pub fn add_jobs(edit router: http.Router<Text>) {
  router.background(
    () => jobs.when_due(database, state => state.reminders.times(it => it.due), queue_mail)
  )
  router.background(() => {
    relay = mailer.relay_from_settings()
    ReminderMails {}.run_calls(database, :one_peer, job => send(relay, job))
  })
}

fn queue_mail(edit state: State, edit tx: Tx, key: ReminderKey) {
  (keeper, tank_id, index) = key
  plan_id = state.take_due_reminder(key, tx.now).plan_id
  ReminderMails {}.add(edit tx, keeper, ReminderMail { keeper, tank_id, plan_id, index })
}

fn send(relay: mail.Relay, job: jobs.Job<ReminderMail>) {
  plan = plan_if_wanted(job) else return
  keeper = database.members().get(job.value.keeper) else return
  address =
    smtp.Address.parse_international(keeper.name) else fail jobs.give_up(error.other("bad address"))
  message = mailer.message(address, subject(plan, job.value.index), body(plan, job.value.index))

  // The relay may be slow, so ask again just before the mail is handed over.
  jobs.require_sent(
    mail.try_send_smtp_if(
      relay,
      job.idempotency_key,
      message,
      confirm: () => plan_if_wanted(job) is not none,
    )
  )
}

// Returns none if the keeper has left, the plan was replaced or deleted, or the change's day has
// passed. A late mail could arrive beside the next one, and so ask for two changes in one day.
fn plan_if_wanted(job: jobs.Job<ReminderMail>) -> Plan? {
  // A keeper's tanks are only deleted some time after their account.
  if database.members().get(job.value.keeper) is none { return none }

  plan = try access.plan_to_mail(database.state(), job)
  if plan.id != job.value.plan_id { return none }

  today = calendar.today_in(plan.calendar.time_zone, Clock.now())
  if today > plan.day_of(job.value.index) { none } else { plan }
}

fn subject(plan: Plan, index: Int) -> Text {
  "Water change {index + 1} of {plan.schedule.changes.size} for {plan.name}"
}

// The service can't know what was poured under the earlier plan, so it can only ask.
fn warning(plan: Plan, index: Int) -> Text {
  if not (plan.is_replan and index == 0) { return "" }

  gap = plan.calendar.days_between.with_noun("day", "days")
  "This plan replaces an earlier one. If you changed water fewer than {gap} ago,\n"
    + "skip this change, and plan again from a later day.\n\n"
}

fn body(plan: Plan, index: Int) -> Text {
  change = plan.dated_change(index)
  """
    {plan.name} is due a water change on {change.day}.

    {warning(plan, index)}Take out {change.litres} litres, and replace them with:
    - {change.tap_litres} litres of tap water
    - {change.purified_litres} litres of purified water

    Afterwards, expect nitrate of {change.predicted.nitrate} and hardness of {change.predicted.hardness}.
    Just before this {change.kind.name} change, expect nitrate of {change.nitrate_before}.
    If you missed a change, don't double up. Test the water, and make a new plan.

    """
}
