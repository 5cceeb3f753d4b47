// These start from a record's events, as a user does.
import ./amounts { parts_per_day }
import ./logbooks { Logbook, Steps, dossier }
import ./model { Plan }

type DaysAgo = Int where 0 <= it <= 6

test "the status matches the model's, whatever is planned for later" (
  plan: Plan,
  steps: Steps,
  days_ago: DaysAgo,
) {
  book = Logbook(steps)
  today = book.today - days_ago
  standing = dossier(plan, book.split, today).status()[0]
  expect standing.qualifies() == model.qualifies([plan], book.entries, today)
  expect standing.routes[0].total.earned.parts * 6
    == plan.sixths_counted(plan.rules + [plan.featured], book.entries, today) * parts_per_day
}

test "splitting voyages changes neither the status nor its explanation" (plan: Plan, steps: Steps) {
  book = Logbook(steps)
  (whole, split) = (dossier(plan, book.whole, book.today), dossier(plan, book.split, book.today))
  expect split.status() == whole.status()
  expect split.statements("Chief") == whole.statements("Chief")
}

test "a course after a split doesn't break the voyage's line in two" (plan: Plan) {
  book = Logbook([:split_overnight, :course(0)])
  expect dossier(plan, book.split, book.today).statements("Chief")
    == dossier(plan, book.whole, book.today).statements("Chief")
}
