// The stored data, and the rules that it follows.
part reminder_rule

import json { Json }
import time { Date }
import server/private_rows { Private }
import server/saved_state { Tx }
import server/store
import ./calendar { Calendar }
import ./schedule { Kind, Schedule }
import ./water { Concentration, Litres, Readings }

const max_tanks_per_keeper = 200

// It's one line, since it goes in a mail's subject.
pub type TankName = Text
  where 1 <= it.char_count() <= 200
      and not it.char_list().any(c => c.is_unsafe_to_print() or c is '\n' | '\r' | '\t'),
    "must be one line of 1 to 200 characters"

// Each new plan for a tank has a new id.
pub data Plan {
  id: Text,
  name: Text,
  schedule: Schedule,
  calendar: Calendar,
  is_replan: Bool = false,  // Whether it took the place of another. `save_plan` sets this.
}

// The day of a change, counting the first as 0.
pub fn Plan.day_of(self, index: Int) -> Date {
  @calendar.day_at(@schedule.days_after_first(index, @calendar.days_between))
}

// A change as the reply, the CSV, the page and the mail show it. The reply has just these fields.
pub data DatedChange {
  day: Date,
  litres: Litres,
  tap_litres: Litres,
  purified_litres: Litres,
  predicted: Readings,
  nitrate_before: Concentration,
  kind: Kind,
}

pub fn Plan.dated_change(self, index: Int) -> DatedChange {
  change = @schedule.changes[index]
  DatedChange {
    day: @day_of(index),
    litres: change.litres,
    tap_litres: change.tap,
    purified_litres: change.purified,
    predicted: change.predicted,
    nitrate_before: @schedule.nitrate_before(index),
    kind: change.kind,
  }
}

pub fn Plan.dated_changes(self) -> List<DatedChange> {
  List.filled_by(@schedule.changes.size, index => @dated_change(index))
}

pub fn Plan.reminder_at(self, index: Int) -> Moment { @calendar.reminder_on(@day_of(index)) }

// The keeper, the tank's id, and the index of the change in its schedule.
pub type ReminderKey = (Text, Text, Int)

// A reminder that hasn't come due yet.
pub data Reminder { plan_id: Text, due: Moment }
pub data ReminderIndexes { due: store.Due }

pub ReminderIndexes is store.Indexes<ReminderKey, Reminder> {
  fn add_keys(edit self, _key: ReminderKey, reminder: Reminder) { @due.add(reminder.due) }
}

// A reminder that has come due, and is waiting in the mail queue.
pub data ReminderMail { keeper: Text, tank_id: Text, plan_id: Text, index: Int }
pub ReminderMail is Json { is_saved = true }

// Only this module edits the tables.
pub type State {
  // By keeper and tank id. A tank has one plan, so two plans can't both call for a change in it.
  pub readonly tanks: store.Table<(Text, Text), Private<Plan>> = store.Table(),
  pub readonly reminders: store.Table<ReminderKey, Reminder, store.InMemory, ReminderIndexes> =
    store.Table(),
}

pub State is store.Tables

pub const database = saved_state.Database<State>.new()

// Saves a tank's plan with its reminders, in place of any that the tank had.
pub fn State.save_plan(edit self, key: (Text, Text), plan: Plan) {
  require plan.schedule.is_on_target()
  require not plan.schedule.tank.has_build_up() or plan.schedule.timing == plan.calendar.timing()

  claim @tanks.differs_only_at(old @tanks, key)
  claim @tanks.row(key) is some(stored) and stored.owner == key.0
  claim every other: ReminderKey {
    if (other.0, other.1) == key {
      is_as_planned(@reminders.row(other), @tanks.row(key), other.2)
    } else {
      @reminders.row(other) == (old @reminders).row(other)
    }
  }

  // Each is due when its own change's day says.
  claim every other: ReminderKey {
    if (other.0, other.1) == key and @reminders.row(other) is some(saved) {
      saved.due == plan.reminder_at(other.2)
    }
  }

  (keeper, tank_id) = key
  is_replan = @tanks.has(key)
  @remove_tank(key)
  @tanks.insert(key, Private(keeper, Plan { ..plan, is_replan }))
  for index in 0..plan.schedule.changes.size {
    invariant every other: ReminderKey {
      if (other.0, other.1) != key {
        @reminders.row(other) == (old @reminders).row(other)
      } else if 0 <= other.2 < index {
        @reminders.row(other) is some(saved)
          and saved.plan_id == plan.id
          and saved.due == plan.reminder_at(other.2)
      } else {
        @reminders.row(other) is none
      }
    }

    @reminders.insert((keeper, tank_id, index), Reminder {
      plan_id: plan.id,
      due: plan.reminder_at(index),
    })
  }
}

// Removes a reminder that has come due, so that it can be mailed.
pub fn State.take_due_reminder(edit self, key: ReminderKey, now: Moment) -> Reminder {
  reminder = @reminders.get(key) else panic("a row that's due is there")
  if reminder.due > now { panic("a reminder is only taken once it's due") }

  @reminders.remove(key)
  reminder
}

pub fn State.remove_tank(edit self, key: (Text, Text)) {
  _ = @tanks.remove(key)
  _ = @reminders.remove_range(:under(key))
}

// Deletes a removed keeper's rows. The library calls it as that keeper.
pub fn State.remove_member(edit self, edit tx: Tx, _member_id: Str) {
  State { tanks: _, reminders: _ } = self  // A new table won't compile until it's listed here.
  _ = @tanks.remove_range(:under(tx.user_id))
  _ = @reminders.remove_range(:under(tx.user_id))
}

pub State is saved_state.Stored {
  keeps_members = true
  keeps_jobs = true

  fn rules(before: State, after: State, edit tx: Tx) {
    State { tanks, reminders } = after  // A new table won't compile until it's listed here.

    only_own_tanks = tanks.all_changes(before.tanks, ((owner, _), _, _) => owner == tx.user_id)
    kept_only_own_tanks = tx.keeps_rule("a keeper can change only their own tanks", only_own_tanks)
    proved require kept_only_own_tanks

    // A row's owner decides who can read it.
    true_owner = tanks.all_new_values(before.tanks, row => row.owner, id => id == tx.user_id)
    kept_true_owner = tx.keeps_rule("a tank belongs to the keeper who entered it", true_owner)
    proved require kept_true_owner

    only_own_reminders = reminders.all_changes(before.reminders, ((keeper, _, _), was, is_now) => {
      keeper == tx.user_id or (is_now is none and was is some(reminder) and reminder.due <= tx.now)
    })

    kept_only_own_reminders =
      tx.keeps_rule("only its keeper can change a reminder, until it's due", only_own_reminders)
    proved require kept_only_own_reminders

    tx.guard_rule(
      "a keeper has at most 200 tanks",
      tanks.count_under(tx.user_id) <= max_tanks_per_keeper,
      message: "You have too many tanks.",
    )

    // The tests skip this proof, since they break rules on purpose.
    if not tx.skips_proof {
      proved require reminders_follow_plans(before, after, tx.now)
    }
  }
}
