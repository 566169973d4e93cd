// Helpers for the tests that run the real server on a simulated network, disk and clock.
import json
import server/scenarios { Reply, TestClient, anonymous, as_user }
import ./main
import ./terms { Terms }

pub fn with_server(scene: fn()) {
  scenarios.run(main.main, settings: ["ADMIN_NAME=admin", "ADMIN_PASSWORD=admin password"], scene)
}

pub fn signed_in(name: Str) -> TestClient {
  as_user(name)
    .with_login(anonymous().post("/login", "name={name}&password={name}+password", :form))
}

// Makes an account with this role, which is JSON, and logs it in.
pub fn add_account(admin: TestClient, name: Str, role: Str) -> TestClient {
  body = "\{\"name\":\"{name}\",\"password\":\"{name} password\",\"role\":{role}}"
  expect admin.post("/accounts", body).status() == 201
  signed_in(name)
}

pub fn add_publisher(admin: TestClient, id: Str, kind: Str, name: Str = "ناشر") {
  body = json.object().put("id", id).put("name", name).put("kind", kind).finish()
  expect admin.post("/publishers", body).status() == 201
}

// An agency's report of 20 words.
pub const report = "أعلنت وزارة النقل اليوم افتتاح المرحلة الأولى من الخط الرابع لمترو الأنفاق أمام الركاب في شهر مارس المقبل، بحسب مسؤول."

// The same report, as another paper spells it.
pub const respelled = "اَعْلَنَتْ وزاره النقل اليومَ إفتتاح المرحله الاولي من الخـــط الرابع لمترو الانفاق امام الركاب فى شهر مارس المقبل بحسب مسئول"

// Another report, of 26 words, and a paper's copy of it with words 7 and 20 changed.
pub const wire = "أعلن الدكتور حسن رئيس الهيئة القومية للأنفاق اليوم السبت افتتاح المرحلة الأولى من الخط الرابع لمترو الأنفاق بطول عشرين كيلومترا وقال إن الوزارة لن ترفع الأسعار"
pub const edited = wire.replace("اليوم", "أمس").replace("وقال", "وأضاف")

// A report of 12 words, and the same with three more.
pub const flash = "أعلنت وزارة النقل افتتاح المرحلة الأولى من الخط الرابع لمترو الأنفاق اليوم"
pub const metro = "{flash} بطول عشرين كيلومترا"

pub const by_mena = `[{"publisher":"mena"}]`

pub data Newsroom { admin: TestClient, editor: TestClient }

pub const papers: [Str] = ["nile", "delta", "wadi"]

// The agency mena and the three papers, with no agreements yet.
pub fn newsroom() -> Newsroom {
  admin = signed_in("admin")
  add_publisher(admin, "mena", "agency", "أ ش أ")
  add_publisher(admin, "nile", "paper", "النيل")
  add_publisher(admin, "delta", "paper", "الدلتا")
  add_publisher(admin, "wadi", "paper", "الوادي")
  Newsroom { admin, editor: add_account(admin, "mona", `"editor"`) }
}

// The body of a load. `credits` is JSON.
pub fn article_at(
  url: Str,
  publisher: Str,
  text: Str,
  published_at: Moment,
  credits: Str = "[]",
) -> Text {
  json.object()
    .put("publisher", publisher)
    .put("title", "خبر")
    .put("url", url)
    .put("published_at", "{published_at}")
    .put("text", text)
    .put("credits", json.try_decode<json.RawJson>(credits) else panic("credits are JSON"))
    .finish()
}

// The same for an article that was published `age` ago, at a url of its own.
pub fn article_json(publisher: Str, text: Str, age: Duration, credits: Str = "[]") -> Text {
  published_at = Clock.now() - age
  url = "https://{publisher}.example/{published_at.micros()}"
  article_at(url, publisher, text, published_at, credits)
}

// Returns the article's id.
pub fn Newsroom.load(self, publisher: Str, text: Str, age: Duration, credits: Str = "[]") -> Text {
  @editor.post("/articles", article_json(publisher, text, age, credits)).text_at("id")
}

// Terms with no delay and a day's display.
pub fn granting(words: Int) -> Terms {
  Terms { excerpt_words: words, article_words: words, delay_seconds: 0, display_seconds: 86_400 }
}

// The same, with 40 words an excerpt and 1,000 an article.
pub const usual_terms = Terms { ..granting(1_000), excerpt_words: 40 }

pub fn Newsroom.grant(self, publisher: Str, agreed: Terms) {
  expect @admin.put("/publishers/{publisher}/agreement", json.encode(agreed)).status() == 200
}

// A newsroom in which just these publishers have agreements.
pub fn granted(publishers: [Str], agreed: Terms = usual_terms) -> Newsroom {
  desk = newsroom()
  for publisher in publishers { desk.grant(publisher, agreed) }
  desk
}

pub fn Newsroom.withdraw(self, publisher: Str) {
  expect @admin.delete("/publishers/{publisher}/agreement").status() == 200
}

pub fn Newsroom.ask(
  self,
  article: Str,
  words: Int,
  from_word: Int = 0,
  min_words: Int = 1,
  follow_edits: Bool = false,
) -> Reply {
  var body = json.object()
    .put("article", article)
    .put("from_word", from_word)
    .put("words", words)
    .put("min_words", min_words)
  if follow_edits { body = body.put("follow_edits", true) }
  @editor.post("/passes", body.finish())
}

pub fn Newsroom.quote(self, article: Str, quote: Str) -> Reply {
  @editor.post("/passes", json.object().put("article", article).put("quote", quote).finish())
}

// The pass as this reader is given it now.
pub fn latest_for(reader: TestClient, issued: Reply) -> Reply {
  reader.get("/passes/{issued.text_at("id")}")
}

pub fn Newsroom.latest(self, issued: Reply) -> Reply { latest_for(@editor, issued) }

pub fn last_event(pass: Reply) -> Text {
  last = pass.int_at("history.size") - 1
  "{pass.text_at("history.{last}.change")}: {pass.text_at("history.{last}.cause")}"
}
