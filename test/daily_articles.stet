// Loads a month of prayer times, 30 papers' copies of one day's, and 80 days of dollar rates into
// the built server.
import web
import ./built { add_publisher, ask, delete, in_time, load, with_server }
import ./dailies { Issue, expect_words, run_series }

const cities = "القاهرة الجيزة الإسكندرية أسوان الأقصر قنا سوهاج أسيوط المنيا الفيوم طنطا المنصورة الزقازيق دمياط بورسعيد السويس الإسماعيلية دمنهور بنها مطروح"
const banks = "مصر القاهرة الإسكندرية البركة فيصل الأهلي التعمير المتحد المشرق الخليج الكويت قطر الإمارات الاستثمار التنمية"

fn prayer_times(day: Int) -> Text {
  var lines = List<Text>()
  for j, city in cities.words().list() {
    mm = 10 + j + day
    lines.push(
      "مواقيت الصلاة اليوم في {city}: موعد صلاة الفجر 5:{mm} ص، موعد صلاة الظهر 12:{mm} م، موعد صلاة العصر 2:{mm} م، موعد صلاة المغرب 5:{mm} م، موعد صلاة العشاء 6:{mm} م."
    )
  }

  lines.join("\n")
}

fn dollar_rates(day: Int) -> Text {
  var lines = List<Text>()
  for j, bank in banks.words().list() {
    nn = 10 + day + j % 4
    lines.push("سجل سعر الدولار اليوم في بنك {bank} نحو 48.{nn} جنيه للشراء و 49.{nn} جنيه للبيع.")
  }

  lines.join("\n")
}

fn main() { with_server(run) }

fn run(api: web.Client) {
  add_publisher(api, "nile", "paper")
  for i in 1..30 { add_publisher(api, "paper-{i}", "paper") }

  var copies: List<Text> = [load(api, "nile", prayer_times(0), 1h)]
  pass = ask(api, copies[0], 20).id
  for i in 1..30 {
    copies.push(in_time(2s, "copy {i}", () => load(api, "paper-{i}", prayer_times(0), 1h - 1m * i)))
  }

  expect_words(api, pass, 20)
  for id in copies {
    in_time(2s, "a copy's removal", () => delete(api, "/articles/{id}"))
  }

  month =
    List.filled_by(30, d => Issue { publisher: "nile", age: 24h * (30 - d), text: prayer_times(d) })
  run_series(api, month, 20)

  rates = List.filled_by(80, d => Issue {
    publisher: "nile",
    age: 24h * (80 - d),
    text: dollar_rates(d + 1),
  })

  run_series(api, rates, 15, follow_edits: true)
}
