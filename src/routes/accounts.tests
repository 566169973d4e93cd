import server/scenarios { anonymous }
import ../scenes { add_account, add_publisher, signed_in, with_server }

with scenarios

test "only the admin makes accounts" {
  with_server(() => {
    admin = signed_in("admin")
    editor = add_account(admin, "mona", `"editor"`)
    account = `{"name":"omar","password":"omar password","role":"editor"}`
    expect editor.post("/accounts", account).status() == 403
    expect editor.get("/accounts").status() == 403
    expect admin.post("/accounts", account.replace(`"editor"`, `{"publisher":"x"}`)).status() == 400
    expect admin.get("/accounts").int_at("accounts.size") == 2
  })
}

test "a disabled account is shut out at once" {
  with_server(() => {
    admin = signed_in("admin")
    editor = add_account(admin, "mona", `"editor"`)
    id = admin.get("/accounts").text_at("accounts.1.id")
    expect admin.delete("/accounts/{id}").status() == 204
    expect editor.get("/publishers").status() == 401
  })
}

test "logging out ends that session, and no other" {
  with_server(() => {
    first = add_account(signed_in("admin"), "mona", `"editor"`)
    second = signed_in("mona")
    expect first.post("/logout", "").status() == 204
    expect first.get("/articles").status() == 401
    expect second.get("/articles").status() == 200
  })
}

test "a new password ends the old one and its sessions" {
  with_server(() => {
    editor = add_account(signed_in("admin"), "mona", `"editor"`)
    reply =
      editor.put("/me/password", `{"old_password":"mona password","new_password":"a better one"}`)
    expect editor.get("/publishers").status() == 401
    expect editor.with_login(reply).get("/publishers").status() == 200
    expect anonymous().post("/login", "name=mona&password=mona+password", :form).status() == 401
  })
}

test "a publisher's account sees that publisher alone" {
  with_server(() => {
    admin = signed_in("admin")
    for id in ["nile", "delta"] { add_publisher(admin, id, "paper") }
    nile = add_account(admin, "nadia", `{"publisher":"nile"}`)
    expect nile.get("/publishers/nile").text_at("kind") == "paper"
    expect nile.get("/publishers/delta").status() == 403
    expect nile.get("/publishers").status() == 403
    expect add_account(admin, "mona", `"editor"`).get("/publishers").int_at("publishers.size") == 2
  })
}
