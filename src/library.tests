// Uses the library from outside its folder, by the calls and fields that README.md names.
import json
import ./sea_time/dates { Day }
import ./sea_time/dossiers { Dossier }
import ./sea_time/offers { Clash, Contract }
import ./sea_time/plans { Plan }
import ./sea_time/records { Record }
import ./sea_time/requirements { Rulebook }
import ./sea_time/samples { day, period }

const rulebook_text: Str = embed "../samples/rulebook.json"
const record_text: Str = embed "../samples/record.json"
const contract_text: Str = embed "../samples/contract.json"
const plan_text: Str = embed "../samples/plan.json"

fn sample_dossier(today: Day) -> Dossier {
  Dossier(json.decode<Rulebook>(rulebook_text), json.decode<Record>(record_text), today)
}

test "a caller can try an offer, with the Contract that offers.stet gives" {
  (dossier, offer) = (sample_dossier(day("2027-01-08")), json.decode<Contract>(contract_text))
  outlook = dossier.try_offer(offer)[1]
  expect outlook.verdict == :closes_gap(day("2027-08-04")) and outlook.lapses.is_empty()
  expect dossier.after(offer).status()[1].qualifies()
  expect dossier.open_voyage() is none and not dossier.is_backdated(offer)
  expect dossier.planned_issue(dossier.rulebook.certificates[1], offer) is none
  expect dossier.try_offer(Contract {
    ..offer,
    period: period("2026-09-01", "2027-08-31"),
  }) fails Clash { ship: "Meridian", .. }
}

test "a caller can try a plan" {
  forecast = sample_dossier(day("2027-01-08")).try_plan(json.decode<Plan>(plan_text))
  expect forecast.timelines[1].runs.size == 4
  expect forecast.filings[1]?.applied == day("2027-10-26")
  expect forecast.at_end.today == day("2030-12-31")
}
