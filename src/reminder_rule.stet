// Ties a tank's saved reminders to its saved plan. `State.rules` proves it of every route and job.
part of state

// Whether this is what a tank's plan calls for at that index: a reminder for each change, and none
// besides. Its time is left to the claims of `save_plan`, since a rule's proof can't load a zone.
spec fn is_as_planned(saved: Reminder?, tank: Private<Plan>?, index: Int) -> Bool {
  stored = tank else return saved is none
  plan = stored.read(private_rows.read_as(stored.owner)) else return false
  if not (0 <= index < plan.schedule.changes.size) { return saved is none }

  saved is some(reminder) and reminder.plan_id == plan.id
}

// A plan is saved or deleted with just the reminders that it calls for. While it stays the same,
// so does each reminder, until it's due and is taken out to be mailed.
spec fn reminders_follow_plans(before: State, after: State, now: Moment) -> Bool {
  every key: ReminderKey {
    (was, is_now) = (before.reminders.row(key), after.reminders.row(key))
    tank = after.tanks.row((key.0, key.1))
    is_same_plan = identical(tank, before.tanks.row((key.0, key.1)))
    came_due = is_now is none and was is some(reminder) and reminder.due <= now

    is_as_planned(is_now, tank, key.2) or (is_same_plan and (is_now == was or came_due))
  }
}
