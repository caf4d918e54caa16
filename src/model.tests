// A plain model of the archive, which keeps every original and sweeps on every day. It's written
// from the spec, and calls none of the server's code. model_agreement.tests compares the two.
//
// It has few possible values, so that they often meet the edge of a band or of a condition.
import json
import time { Date }

pub type Party = a | b
pub type Number = Int where -100 <= it < 300

pub table Birthday | text: Str {
  leap_day         | "2024-02-29"
  first_of_may     | "2024-05-01"
  end_of_may       | "2024-05-31"
  new_year         | "2025-01-01"
}

fn Birthday.date(self) -> Date { Date.parse(@text) else panic("that's a date") }

pub table Town | text: Str {
  zurich       | "Zürich"
  zug          | "Zug"
  zurs         | "Zürs"
  zu           | "Zü"
  z            | "Z"
  empty        | ""
}

// What a record is filed with. None is a blank.
pub data Filing { income: Number?, costs: Number?, born: Birthday?, town: Town? }

pub fn Filing.json(self) -> Text {
  var values = json.object()
  if @income is some(income) { values = values.put("income", income) }
  if @costs is some(costs) { values = values.put("costs", costs) }
  if @born is some(born) { values = values.put("born", born.text) }
  if @town is some(town) { values = values.put("town", town.text) }
  values.finish()
}

pub table Field | kind: Str {
  income        | "number"
  costs         | "number"
  born          | "date"
  town          | "text"
}

fn Filing.value_json(self, field: Field) -> Text {
  match field {
    :income => json.encode(@income else return "null")
    :costs => json.encode(@costs else return "null")
    :born => json.quote((@born else return "null").text)
    :town => json.quote((@town else return "null").text)
  }
}

// How much a field has lost. No level keeps more than the one before, and 4 keeps nothing.
pub type Level = Int where 1 <= it <= 4

fn width_at(level: Int) -> Int { [1, 10, 50, 100][level] }

fn keep_json(field: Field, level: Level) -> Text {
  if level == 4 { return `"nothing"` }
  match field {
    :income | :costs => json.object().put("band", width_at(level)).finish()
    :born => if level == 1 { `"month"` } else { `"year"` }
    :town => json.object().put("prefix", 4 - level).finish()
  }
}

pub type Event = closed | filed
pub type Days = Int where 0 <= it <= 6
pub data Timing { event: Event, days: Days, waits_a_month: Bool = false }

// It has one computed field, "net", which is the income less the costs, or else plus them.
pub data Form { steps: Map<(Field, Level), Timing>, adds_costs: Bool = false }

pub fn Form.json(self) -> Text {
  fields = Field.all.map(field => {
    var steps = List<Text>()
    for level in 1..=4 {
      timing = @steps.get((field, level)) else continue
      months = if timing.waits_a_month { 1 } else { 0 }
      wait = "\"event\":\"{timing.event.name}\",\"months\":{months},\"days\":{timing.days}"
      steps.push("\{{wait},\"keep\":{keep_json(field, level)}}")
    }

    "\{\"name\":\"{field.name}\",\"kind\":\"{field.kind}\",\"steps\":[{steps.join(",")}]}"
  })

  net = if @adds_costs {
    `{"name":"net","add":["income","costs"]}`
  } else {
    `{"name":"net","add":["income"],"subtract":["costs"]}`
  }

  "\{\"fields\":[{fields.join(",")}],\"computed\":[{net}]}"
}

// A date's levels 2 and 3 both keep its year, so either can stand in for the other.
pub fn Form.has_step_like(self, field: Field, level: Level) -> Bool {
  @steps.any((step, _) => step.0 == field and keep_json(field, step.1) == keep_json(field, level))
}

// `levels` has the level that each field has reached, which is 0 while it's whole. `earlier` has
// the record as it was before each correction.
pub data Record {
  id: Text,
  case: Party,
  subject: Party?,
  filed_on: Date,
  filing: Filing,
  levels: [Int; 4] = [0; 4],
  is_withdrawn: Bool = false,
  earlier: List<Record> = [],
}

pub fn Record.versions(self) -> List<Record> { @earlier + [Record { ..self, earlier: [] }] }

pub data Hold { id: Text, scope: Text, name: Text }

pub data Model {
  form: Form,
  today: Date = Date { year: 2027, month: 3, day: 1 },
  records: List<Record> = [],
  closed: Map<Party, Date> = Map(),
  holds: List<Hold> = [],
}

pub fn days_after(day: Date, days: Int) -> Date { day.plus_days(days) else panic("it's near") }

pub fn Model.holds_on(self, record: Record) -> List<Hold> {
  @holds.filter(hold => {
    hold.scope == "record" and hold.name == record.id
      or hold.scope == "case" and hold.name == record.case.name
      or hold.scope == "subject" and record.subject is some(subject) and hold.name == subject.name
  })
}

fn Model.is_due(self, timing: Timing, record: Record) -> Bool {
  happened = match timing.event {
    :filed => record.filed_on
    :closed => @closed.get(record.case) else return false
  }

  @today
    >= days_after(if timing.waits_a_month { month_after(happened) } else { happened }, timing.days)
}

// The same day of the next month, or that month's last if it's too short.
fn month_after(day: Date) -> Date {
  day.through(days_after(day, 31))
      .last_where(each => each.month == day.month % 12 + 1 and each.day <= day.day)
    else panic("the next month has begun by then")
}

pub fn Model.sweep(edit self) {
  @records = @records.map(record => {
    var swept = copy record
    if not @holds_on(record).is_empty() { return swept }
    for (field, level), timing in @form.steps {
      if @is_due(timing, record) {
        swept.levels[Int(field)] = max(swept.levels[Int(field)], level)
        for edit version in swept.earlier {
          version.levels[Int(field)] = max(version.levels[Int(field)], level)
        }
      }
    }

    swept
  })
}

pub fn Model.pass_day(edit self) {
  @today = days_after(@today, 1)
  @sweep()
}

// It gives each of `fields` the value that's in `filing`. Whatever else is none stays.
pub data Correction {
  fields: Set<Field> = Set(),
  filing: Filing = Filing { income: none, costs: none, born: none, town: none },
  case: Party? = none,
  subject: Party?? = none,
  filed_days_ago: Days? = none,
  is_withdrawn: Bool? = none,
}

pub fn Correction.json(self, version: Int, today: Date) -> Text {
  values = @fields.map(field => "\"{field.name}\":{@filing.value_json(field)}")
  var members: List<Text> = [
    "\"version\":{version}",
    `"reason":"amended"`,
    "\"values\":\{{values.join(",")}}",
  ]
  if @case is some(case) { members.push("\"case\":\"{case.name}\"") }
  if @subject is some(some(subject)) { members.push("\"subject\":\"{subject.name}\"") }
  if @subject is some(none) { members.push(`"subject":null`) }
  if @filed_days_ago is some(days) { members.push("\"filed_on\":\"{days_after(today, -days)}\"") }
  if @is_withdrawn is some(is_withdrawn) { members.push("\"withdrawn\":{is_withdrawn}") }
  "\{{members.join(",")}}"
}

// The level of the ranges or prefixes that a field shows in any version, or 0 if there are none.
fn Record.level_shown(self, form: Form, field: Field) -> Int {
  levels = @versions().map(version => match version.remains(form, field.name) {
    :numbers(low, high) if low < high => version.levels[Int(field)]
    :dates(first, last) if first < last => version.levels[Int(field)]
    :start(_) => version.levels[Int(field)]
    else => 0
  })

  levels.max() else 0
}

// Returns the code of its refusal, if it's refused.
pub fn Model.correct(edit self, at: Size, sent: Correction) -> Text? {
  if sent == (Correction { filing: sent.filing }) { return "invalid" }

  was = copy @records[at]
  var new = Record { ..was, earlier: was.versions() }
  if sent.case is some(case) { new.case = case }
  if sent.subject is some(subject) { new.subject = subject }
  if sent.filed_days_ago is some(days) { new.filed_on = days_after(@today, -days) }
  if sent.is_withdrawn is some(is_withdrawn) { new.is_withdrawn = is_withdrawn }
  for field in sent.fields {
    new.levels[Int(field)] = was.level_shown(@form, field)
    match field {
      :income => new.filing.income = sent.filing.income
      :costs => new.filing.costs = sent.filing.costs
      :born => new.filing.born = sent.filing.born
      :town => new.filing.town = sent.filing.town
    }
  }

  is_withdrawal = new.is_withdrawn and not was.is_withdrawn
  if @holds_on(was).any(hold => is_withdrawal or not @holds_on(new).has(hold)) { return "held" }
  if sent.fields.any(field => was.remains(@form, field.name) is :erased) { return "erased" }
  if new.versions().size > 20 { return "too_large" }
  @records[at] = new
  none
}

// A filing with `once`.
pub data Resent { case: Party, subject: Party?, filed_on: Date?, filing: Filing }

pub fn Resent.json(self) -> Text {
  var members: List<Text> = [
    `"once":true`,
    "\"case\":\"{@case.name}\"",
    "\"values\":{@filing.json()}",
  ]
  if @subject is some(subject) { members.push("\"subject\":\"{subject.name}\"") }
  if @filed_on is some(day) { members.push("\"filed_on\":\"{day}\"") }
  "\{{members.join(",")}}"
}

// The records in its case that have a version with its subject and date, which passes `test`.
fn Model.ids_where(self, sent: Resent, test: fn(Record) -> Bool) -> List<Text> {
  @records
    .filter(
      record => record.case == sent.case and record.versions().any(version => {
        version.subject == sent.subject
          and (sent.filed_on else version.filed_on) == version.filed_on
          and test(version)
      })
    )
    .map(record => record.id)
}

// The records that it really repeats, which only the model can always know.
pub fn Model.repeated_by(self, sent: Resent) -> List<Text> {
  @ids_where(sent, version => version.filing == sent.filing)
}

fn Record.looks_like(self, other: Record, form: Form) -> Bool {
  Field.all.all(field => @remains(form, field.name) == other.remains(form, field.name))
}

// The status and the id that it gets, or none if it's to be filed.
pub fn Model.answer(self, sent: Resent) -> (Int, Text)? {
  sure = @ids_where(sent, version => {
    version.looks_like(Record { ..version, filing: sent.filing, levels: [0; 4] }, @form)
  })

  if sure.sorted().first() is some(id) { return (200, id) }

  // It would look the same if it had lost as much.
  unsure = @ids_where(sent, version => {
    version.looks_like(Record { ..version, filing: sent.filing }, @form)
  })

  (409, try unsure.sorted().first())
}

// The records as they'd be in this many days, if nothing were held and nothing else happened.
pub fn Model.unheld_in(self, days: Int) -> List<Record> {
  var later = Model { ..self, holds: [] }
  later.sweep()
  for _ in 0..days { later.pass_day() }
  later.records
}

// What's left of a field.
pub type Remains = blank | numbers(Int, Int) | dates(Date, Date) | text(Text) | start(Text) | erased

pub const names: List<Text> = ["income", "costs", "born", "town", "net"]

pub fn Record.remains(self, form: Form, name: Str) -> Remains {
  field = Field.from_name(name) else return @net(form)
  level = @levels[Int(field)]
  if level == 4 { return :erased }
  match field {
    :income => band_of(@filing.income else return :blank, level)
    :costs => band_of(@filing.costs else return :blank, level)
    :born => period_of((@filing.born else return :blank).date(), level)
    :town => {
      town = (@filing.town else return :blank).text
      if level == 0 or town.char_count() < 4 - level { return :text(town) }
      :start(town.char_list()[..4 - level].map(letter => "{letter}").join(""))
    }
  }
}

fn band_of(number: Int, level: Int) -> Remains {
  var low = number
  while low % width_at(level) != 0 { low -= 1 }
  :numbers(low, low + width_at(level) - 1)
}

fn period_of(day: Date, level: Int) -> Remains {
  if level == 0 { return :dates(day, day) }
  year =
    Date { year: day.year, month: 1, day: 1 }.through(Date { year: day.year, month: 12, day: 31 })
  days = year.filter(each => level > 1 or each.month == day.month)
  :dates(days[0], days[days.size - 1])
}

fn Record.net(self, form: Form) -> Remains {
  (least_in, most_in) = ends(@remains(form, "income")) else return :erased
  (least_out, most_out) = ends(@remains(form, "costs")) else return :erased
  if form.adds_costs { return :numbers(least_in + least_out, most_in + most_out) }
  :numbers(least_in - most_out, most_in - least_out)
}

fn ends(number: Remains) -> (Int, Int)? {
  match number {
    :blank => (0, 0)
    :numbers(low, high) => (low, high)
    else => none
  }
}

// As a reply shows it.
pub fn Remains.json(self) -> Text {
  shown = match self {
    :blank => json.object().put("state", "blank")
    :erased => json.object().put("state", "erased")
    :text(text) => json.object().put("state", "exact").put("value", text)
    :start(start) => json.object().put("state", "prefix").put("starts_with", start)
    :numbers(low, high) if low == high => json.object().put("state", "exact").put("value", low)
    :numbers(low, high) => json.object().put("state", "range").put("from", low).put("to", high)
    :dates(first, last) if first == last => json.object().put("state", "exact").put("value", first)
    :dates(first, last) => json.object().put("state", "range").put("from", first).put("to", last)
  }

  shown.finish()
}

pub type Condition =
  | income_between(Number, Number)
  | net_from(Number)
  | born_until(Birthday)
  | born_on(Birthday)
  | town_is(Town)
  | town_starts(Town)

pub fn Condition.field(self) -> Str {
  match self {
    :income_between(_, _) => "income"
    :net_from(_) => "net"
    :born_until(_) | :born_on(_) => "born"
    :town_is(_) | :town_starts(_) => "town"
  }
}

pub fn Condition.json(self) -> Text {
  sent = match self {
    :income_between(x, y) => json.object().put("from", min(x, y)).put("to", max(x, y))
    :net_from(least) => json.object().put("from", least)
    :born_until(day) => json.object().put("to", day.text)
    :born_on(day) => json.object().put("equals", day.text)
    :town_is(town) => json.object().put("equals", town.text)
    :town_starts(town) => json.object().put("starts_with", town.text)
  }

  "\"{@field()}\":{sent.finish()}"
}

// Whether the condition holds, for each original that the record may have been filed with.
fn Record.answers(self, form: Form, condition: Condition) -> List<Bool> {
  match (@remains(form, condition.field()), condition) {
    (:blank, _) => [false]
    (:erased, _) => [false, true]
    (:numbers(low, high), :income_between(x, y)) =>
      List.filled_by(high - low + 1, i => min(x, y) <= low + i <= max(x, y))
    (:numbers(low, high), :net_from(least)) => List.filled_by(high - low + 1, i => low + i >= least)
    (:dates(first, last), :born_until(day)) => first.through(last).map(each => each <= day.date())
    (:dates(first, last), :born_on(day)) => first.through(last).map(each => each == day.date())
    (:text(text), :town_is(town)) => [text == town.text]
    (:text(text), :town_starts(town)) => [text.starts_with(town.text)]
    (:start(start), :town_is(town)) => towns_from(start).map(each => each == town.text)
    (:start(start), :town_starts(town)) =>
      towns_from(start).map(each => each.starts_with(town.text))
    else => panic("a condition suits its field")
  }
}

// Those that the model knows, and one that it doesn't.
fn towns_from(start: Str) -> List<Text> {
  Town.all.map(town => "{town.text}").filter(town => town.starts_with(start)) + ["{start}q"]
}

// The list of a search's reply that the record belongs in, if any.
pub fn Record.verdict(self, form: Form, conditions: [Condition]) -> Text? {
  if @is_withdrawn { return none }
  answers = conditions.map(condition => @answers(form, condition))
  if answers.any(each => not each.has(true)) { return none }
  if answers.any(each => each.has(false)) { "possible" } else { "definite" }
}
