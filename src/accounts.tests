import server/scenarios { becomes_true, day, stored_rows, wait }
import ./scenes { planted, sign_up, with_server }

with scenarios

test "an old session needs the password to delete the account, and its tanks go too" {
  with_server(() => {
    ann = sign_up("ann")
    expect ann.post("/tanks", planted).status() == 201
    wait(day)
    expect ann.delete("/me").status() == 403
    expect ann.call("DELETE", "/me", `{"password":"ann password"}`).status() == 204
    expect becomes_true(1m, () => stored_rows("tanks").is_empty())
  })
}
