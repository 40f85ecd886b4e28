import server/scenarios { anonymous, becomes_true, day, stored_rows, wait }
import ./bodies { planted }
import ./scenes { mailed_code, reset_by_mail, sign_up, try_joining, try_logging_in, with_server }

with scenarios

test "an old session needs the password to delete the account, and its tanks go too" {
  with_server(() => {
    ann = sign_up("ann")
    expect ann.post("/tanks", planted.json).status() == 201
    wait(day)
    expect ann.delete("/me").status() == 403
    expect ann.call("DELETE", "/me", `{"password":"ann password"}`).status() == 204
    expect becomes_true(1m, () => stored_rows("tanks").is_empty())
  })
}

test "a new session needs no password to delete the account" {
  with_server(() => {
    ann = sign_up("ann")
    expect ann.delete("/me").status() == 204
    expect ann.get("/tanks").status() == 401
    expect try_logging_in("ann").status() == 401
  })
}

test "signing up takes the code that was mailed to that address" {
  with_server(() => {
    code = mailed_code("/codes", "ann")
    expect try_joining("bo", code).status() == 403
    expect try_joining("ann", "k7qm-2x9d-ht4b").status() == 403
    expect try_joining("ann", code).status() == 201

    // Without the code, nobody learns that Ann has an account.
    expect try_joining("ann", "k7qm-2x9d-ht4b").status() == 403
    expect try_joining("ann", code).status() == 409
  })
}

test "a keeper who forgets their password gets back to their tanks" {
  with_server(() => {
    ann = sign_up("ann")
    expect ann.post("/tanks", planted.json).status() == 201
    reset_by_mail("ann", "a newer one")
    expect ann.get("/tanks").status() == 401

    login = anonymous().post("/login", `{"email":"ann@example.com","password":"a newer one"}`)
    expect ann.with_login(login).get("/tanks").int_at("tanks.size") == 1
  })
}
