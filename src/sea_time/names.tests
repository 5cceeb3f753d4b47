import json

const rulebook_text = `
  {"ranks": ["mate"], "waters": ["ocean"], "courses": ["radar"], "certificates": [
    {"name": "Medical", "seek": [], "keep": []},
    {"name": "Watch",
     "seek": [{"name": "a", "days": 1, "prerequisites": ["Medical<0>"], "credits": [
       {"name": "b", "service": {"sea": {"ranks": ["mate<1>"]}}, "holding": "Medical<2>"}]}],
     "keep": [{"name": "c", "days": 1, "credits": [
       {"name": "d", "service": {"yard": {"waters": ["ocean<3>"]}}},
       {"name": "e", "service": {"training": ["radar<4>"]}}]}]}]}
  `

const events_text = `
  [{"event": "join", "on": "2026-03-01", "ship": "Aurora", "gross_tonnage": 500,
    "rank": "mate<0>", "waters": "ocean<1>"},
   {"event": "promotion", "on": "2026-03-02", "rank": "mate<2>"},
   {"event": "waters", "on": "2026-03-03", "waters": "ocean<3>"},
   {"event": "training", "from": "2026-03-04", "to": "2026-03-04", "course": "radar<4>"},
   {"event": "certificate", "issued": "2026-03-05", "name": "Watch<5>"}]
  `

// Removes the numbered marks, apart from one, which misspells the name before it.
fn misspell(text: Str, kept_mark: Int?) -> Text {
  var result_text = Text(text)
  for mark in 0..6 {
    if mark != kept_mark { result_text = result_text.replace("<{mark}>", "") }
  }

  result_text
}

fn rulebook(kept_mark: Int?) -> Rulebook {
  json.decode_strict<Rulebook>(misspell(rulebook_text, kept_mark))
}

fn events(kept_mark: Int?) -> List<Event> {
  json.decode_strict<List<Event>>(misspell(events_text, kept_mark))
}

test "a misspelled name is refused anywhere in a rulebook" {
  check_rulebook(rulebook(none))
  expect check_rulebook(rulebook(each(0..5))) fails NameError(:unknown(_, _))
}

test "a misspelled name is refused in any event" {
  check_events(rulebook(none), events(none))
  expect check_events(rulebook(none), events(each(0..6))) fails NameError(:unknown(_, _))
}

test "a certificate can't be listed twice" {
  var doubled = rulebook(none)
  doubled.certificates.push(doubled.certificates[0])
  expect check_rulebook(doubled) fails :repeated_certificate("Medical")
}
