import server/scenarios { anonymous, kill, start }
import ../scenes { signed_in, with_server }

with scenarios

const mena = `{"id":"mena","name":"وكالة أنباء الشرق الأوسط","kind":"agency"}`

test "the admin adds a publisher once, and it outlasts a crash" {
  with_server(() => {
    admin = signed_in("admin")
    expect anonymous().post("/publishers", mena).status() == 401
    expect admin.post("/publishers", mena.replace("mena", "Me na")).status() == 400
    expect admin.post("/publishers", mena).text_at("name") == "وكالة أنباء الشرق الأوسط"

    kill()
    start([])
    expect admin.post("/publishers", mena).status() == 409
  })
}
