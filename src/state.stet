// The stored data, and the rules that it follows.
import server/private_rows { Private }
import server/saved_state { Tx }
import server/store
import ./calendar { Calendar }
import ./schedule { Schedule }

const max_tanks_per_keeper = 200

pub type TankName = Text where 1 <= it.char_count() <= 200, "must have 1 to 200 characters"

pub data Plan { name: TankName, schedule: Schedule, calendar: Calendar }

pub type State {
  // By keeper and tank id. A tank has one plan, so two plans can't both call for a change in it.
  pub tanks: store.Table<(Text, Text), Private<Plan>> = store.Table(),
}

pub State is store.Tables

pub const database = saved_state.Database<State>.new()

// Deletes a removed keeper's rows. The library calls it as that keeper.
pub fn State.remove_member(edit self, edit tx: Tx, _member_id: Str) {
  State { tanks: _ } = self  // A new table won't compile until it's listed here.
  _ = @tanks.remove_range(:under(tx.user_id))
}

pub State is saved_state.Stored {
  keeps_members = true
  keeps_jobs = true

  fn rules(before: State, after: State, edit tx: Tx) {
    State { tanks } = after  // A new table won't compile until it's listed here.

    only_own_tanks = tanks.all_changes(before.tanks, ((owner, _), _, _) => owner == tx.user_id)
    tx.guard_rule("a keeper can change only their own tanks", only_own_tanks)

    // A row's owner decides who can read it.
    true_owner = tanks.all_new_values(before.tanks, row => row.owner, id => id == tx.user_id)
    tx.guard_rule("a tank belongs to the keeper who entered it", true_owner)

    tx.guard_rule(
      "a keeper has at most 200 tanks",
      tanks.count_under(tx.user_id) <= max_tanks_per_keeper,
      message: "You have too many tanks.",
    )
  }
}
