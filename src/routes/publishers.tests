import server/scenarios { anonymous, kill, start }
import ../scenes { add_account, add_publisher, signed_in, with_server }

with scenarios

const mena = `{"id":"mena","name":"وكالة أنباء الشرق الأوسط","kind":"agency"}`

test "the admin adds a publisher once, and it outlasts a crash" {
  with_server(() => {
    admin = signed_in("admin")
    expect anonymous().post("/publishers", mena).status() == 401
    expect admin.post("/publishers", mena.replace("mena", "Me na")).status() == 400
    expect admin.post("/publishers", mena).text_at("name") == "وكالة أنباء الشرق الأوسط"

    kill()
    start([])
    expect admin.post("/publishers", mena).status() == 409
  })
}

const offer = `{"excerpt_words":20,"article_words":40,"delay_seconds":0,"display_seconds":3600}`

test "a publisher grants and withdraws its own agreement, and nobody else's" {
  with_server(() => {
    admin = signed_in("admin")
    for id in ["nile", "delta"] { add_publisher(admin, id, "paper") }
    nile = add_account(admin, "nadia", `{"publisher":"nile"}`)
    editor = add_account(admin, "mona", `"editor"`)
    expect nile.put("/publishers/nile/agreement", offer).status() == 200
    expect nile.put("/publishers/delta/agreement", offer).status() == 403
    expect editor.delete("/publishers/nile/agreement").status() == 403
    expect editor.get("/publishers/nile").int_at("agreement.article_words") == 40
    expect nile.delete("/publishers/nile/agreement").json_at("agreement") == "null"
  })
}

test "terms have to be complete and in range" {
  with_server(() => {
    admin = signed_in("admin")
    add_publisher(admin, "nile", "paper")
    for wrong in [offer.replace(":0", ":-1"), offer.replace(":20", ":0"), `{"excerpt_words":20}`] {
      expect admin.put("/publishers/nile/agreement", wrong).status() == 400
    }

    expect admin.put("/publishers/delta/agreement", offer).status() == 404
  })
}
