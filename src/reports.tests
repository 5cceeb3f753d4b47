// These try the reports on generated records.
import ./sea_time/careers { Berth }
import ./sea_time/logbooks { Logbook, Steps, dossier, leave }
import ./sea_time/model { Plan }
import ./sea_time/samples { days, march, mate }

type DaysAgo = Int where 0 <= it <= 6

fn contract(from: Int, to: Int) -> Contract {
  Berth { gross_tonnage, waters, rank, .. } = mate
  Contract { ship: "Polaris", gross_tonnage, waters, rank, period: days(from, to) }
}

fn all_reports(of: Dossier, offered: Contract) -> List<List<Text>> {
  [status(of), offer(of, offered), explain(of, "Chief")]
}

fn heading_of(report: [Text]) -> List<Text> { copy report[..report.find("") else report.size] }

test "each report names a missing leave, and is otherwise as if it were on the day given" (
  plan: Plan,
  steps: Steps,
  days_ago: DaysAgo,
) {
  book = Logbook(steps)
  (today, offered) = (book.today - days_ago, contract(book.today, book.today + 5))
  found = all_reports(dossier(plan, book.whole, today), offered)
  some((ship, _)) = book.aboard else {
    expect not found.any(report => report.any(line => line.contains("leave")))
    return
  }

  end = max(today, book.last_shipboard_event)
  notice = "No leave from {ship.name} is recorded, so that voyage is taken to end on {march(end)}."
  for at, report in all_reports(dossier(plan, book.whole + [leave(end)], today), offered) {
    expect found[at] == heading_of(report) + [notice] + report[heading_of(report).size..]
  }
}
