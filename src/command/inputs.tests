// Writes the JSON files that the command's tests give it, with one function for each thing. None of
// this uses the library's types, so a field that's renamed there fails a test here.
import json { Json, Tree }

// Finishes an object, and leaves out each member that's none.
fn object(take members: json.Writer) -> Tree {
  :object(all) = parsed(members.finish()) else panic("not an object")
  var tree = json.from_members([])
  for at, value in all.values {
    if value is not :null { _ = tree.put(all.names[at], value) }
  }

  tree
}

fn parsed(text: Str) -> Tree { Tree.read_json(text) else panic("not JSON") }

// Returns the file with this value at a path such as "events.2.expires". It's for varying a sample,
// and for making a mistake that the other functions can't.
pub fn changed<T: Json>(take file: Tree, path: Str, value: T) -> Tree {
  if not file.put_at(path.split('.').list(), parsed(json.encode(value))) { panic("no such path") }
  file
}

// Returns the file with one more item in the list at this path.
pub fn extended(take file: Tree, path: Str, take item: Tree) -> Tree {
  if not file.push_at(path.split('.').list(), item) { panic("no such list") }
  file
}

// The files in samples/.

pub fn sample_rulebook() -> Tree { parsed(sample_rulebook_text) }

pub fn sample_record() -> Tree { parsed(sample_record_text) }

pub fn sample_contract() -> Tree { parsed(sample_contract_text) }

pub fn sample_plan() -> Tree { parsed(sample_plan_text) }

const sample_rulebook_text: Str = embed "../../samples/rulebook.json"
const sample_record_text: Str = embed "../../samples/record.json"
const sample_contract_text: Str = embed "../../samples/contract.json"
const sample_plan_text: Str = embed "../../samples/plan.json"

// Returns the sample record, with this expiry for Officer of the Watch in place of 2027-12-31.
pub fn sample_record_expiring(on: Str) -> Tree { changed(sample_record(), "events.2.expires", on) }

// Returns the sample rulebook with one more way to keep each certificate: a refresher course, and
// this many days at sea.
pub fn sample_rulebook_with_refresher(days: Int) -> Tree {
  by_course = route("by a course", days, within_months: 60, prerequisites: ["Refresher"])
  var rules = extended(sample_rulebook(), "certificates", certificate("Refresher"))
  for at in 0..2 { rules = extended(rules, "certificates.{at}.keep", by_course) }
  rules
}

// A rulebook, and its parts.

// Master is sought with 100 days at sea, and kept with 360 in the last five years.
pub fn usual_rules() -> Tree {
  rulebook([
    certificate("Master", [route("service", 100)], [route("recent", 360, within_months: 60)]),
  ])
}

pub fn rulebook(certificates: List<Tree>, courses: List<Text>? = none) -> Tree {
  object(
    json.object()
      .texts("ranks", ["cadet", "mate", "chief mate"])
      .texts("waters", ["coastal", "ocean"])
      .put("courses", courses)
      .put("certificates", certificates)
  )
}

pub fn certificate(name: Str, seek: List<Tree> = [], keep: List<Tree> = []) -> Tree {
  object(json.object().text("name", name).put("seek", seek).put("keep", keep))
}

// Unless it's given credits, it accepts any day at sea.
pub fn route(
  name: Str,
  days: Int,
  credits: List<Tree> = [credit("at sea")],
  within_months: Int? = none,
  prerequisites: List<Text>? = none,
) -> Tree {
  object(
    json.object()
      .text("name", name)
      .put("days", days)
      .put("credits", credits)
      .put("within_months", within_months)
      .put("prerequisites", prerequisites)
  )
}

pub fn credit(
  name: Str,
  service: Str = `{"sea": {}}`,
  rate: Text? = none,
  holding: Text? = none,
  min_days: Int? = none,
  handover_days: Int? = none,
) -> Tree {
  object(
    json.object()
      .text("name", name)
      .put("service", parsed(service))
      .put("rate", rate)
      .put("holding", holding)
      .put("min_days", min_days)
      .put("handover_days", handover_days)
  )
}

// A record, and its events.

pub fn record(events: List<Tree>) -> Tree {
  object(json.object().text("seafarer", "Ana Reyes").put("events", events))
}

fn event(kind: Str) -> json.Writer { json.object().text("event", kind) }

fn with_berth(
  take members: json.Writer,
  ship: Str,
  rank: Str,
  tons: Int,
  waters: Str,
) -> json.Writer {
  members.text("ship", ship).put("gross_tonnage", tons).text("waters", waters).text("rank", rank)
}

pub fn join(
  on: Str,
  ship: Str,
  rank: Str = "mate",
  tons: Int = 5000,
  waters: Str = "ocean",
) -> Tree {
  object(with_berth(event("join").text("on", on), ship, rank, tons, waters))
}

pub fn promotion(on: Str, rank: Str) -> Tree {
  object(event("promotion").text("on", on).text("rank", rank))
}

pub fn new_waters(on: Str, waters: Str) -> Tree {
  object(event("waters").text("on", on).text("waters", waters))
}

pub fn yard(from: Str, to: Str, ship: Text? = none) -> Tree {
  object(event("yard").text("from", from).text("to", to).put("ship", ship))
}

pub fn leave(on: Str) -> Tree { object(event("leave").text("on", on)) }

pub fn training(course: Str, from: Str, to: Str) -> Tree {
  object(event("training").text("course", course).text("from", from).text("to", to))
}

// With no `expires`, it's for life.
pub fn issue(name: Str, issued: Str, expires: Text? = none) -> Tree {
  object(event("certificate").text("name", name).text("issued", issued).put("expires", expires))
}

// A contract, and a plan with its parts.

pub fn period(from: Str, to: Str) -> Tree {
  object(json.object().text("from", from).text("to", to))
}

pub fn contract(
  ship: Str,
  from: Str,
  to: Str,
  rank: Str = "mate",
  yard_stays: List<Tree>? = none,
) -> Tree {
  object(
    with_berth(json.object(), ship, rank, 5000, "ocean")
      .put("period", period(from, to))
      .put("yard_stays", yard_stays)
  )
}

pub fn plan(until: Str, postings: List<Tree>? = none, applications: List<Tree>? = none) -> Tree {
  object(
    json.object().text("until", until).put("postings", postings).put("applications", applications)
  )
}

// With no `rotation`, it's one tour.
pub fn posting(first_tour: Tree, rotation: Tree = :null) -> Tree {
  object(json.object().put("contract", first_tour).put("rotation", rotation))
}

pub fn rotation(tours: Int, days_off: Int) -> Tree {
  object(json.object().put("tours", tours).put("days_off", days_off))
}

pub fn application(
  name: Str,
  wait_days: Int,
  valid_months: Int? = none,
  not_before: Text? = none,
) -> Tree {
  object(
    json.object()
      .text("certificate", name)
      .put("not_before", not_before)
      .put("wait_days", wait_days)
      .put("valid_months", valid_months)
  )
}
