#!/bin/sh
# Checks that a record's far-off dates cost the built program, $PROGRAM, no more than near ones.
set -eu

python3 - <<'END'
import json, os, re, resource, subprocess

names = [f"C{number}" for number in range(10)]

def route(holding, months):
    return dict(name=f"{months} months", days=360, within_months=months, credits=[
        dict(name=f"{tons} GT", rate=rate, holding=holding, min_days=least,
             service={"sea": {"min_gross_tonnage": tons}})
        for tons, rate, least in [(3000, 1, 90), (1600, "3/4", 0), (500, "2/3", 0), (1, "1/2", 30)]])

def save(name, **fields):
    with open(f"{name}.json", "w") as file: json.dump(fields, file)

def span(first, last): return {"from": first, "to": last}

berth = dict(ship="Aurora", gross_tonnage=24000, waters="ocean", rank="mate")
issues = [dict(event="certificate", name=name, issued=f"{year}-01-01", expires=f"{year + 4}-12-31")
          for name in names for year in range(2003, 2024, 5)]
save("rulebook", ranks=["mate"], waters=["ocean"], courses=["radar"], certificates=[
    dict(name=name, seek=[route("C0", 60), route("C0", 120)], keep=[route(name, 60), route(name, 24)])
    for name in names])
save("plan", until="2030-12-31", applications=[
    dict(certificate=name, not_before="2027-11-01", wait_days=30, valid_months=60) for name in names[:5]])

def children_seconds():
    usage = resource.getrusage(resource.RUSAGE_CHILDREN)
    return usage.ru_utime + usage.ru_stime

# Returns the report, and the processor time that it took, which a busy machine hardly changes.
def run(command, events):
    save("record", seafarer="Ana Reyes", events=events)
    options = "--rulebook rulebook.json --record record.json --today 2027-01-08"
    before = children_seconds()
    report = subprocess.check_output(
        [os.environ["PROGRAM"], *command.split(), *options.split()], text=True, timeout=20)
    return report, children_seconds() - before

# Returns both reports, unless the far-off record is much the slower.
def compare(command, near, far):
    (near_report, usual), (far_report, taken) = run(command, near), run(command, far)
    assert taken <= 3 * usual + 0.25, f"{command} took {taken:.2f} s, and {usual:.2f} s with near dates"
    return near_report, far_report

# A leave that stands for "still aboard", and a course whose year is mistyped.
def still_aboard(leave, year):
    course = dict(event="training", course="radar", **span(f"{year}-03-02", f"{year}-03-06"))
    return [course, *issues, dict(event="join", on="2026-11-03", **berth), dict(event="leave", on=leave)]

expected = "Ana Reyes, from 2027-01-08 to 2030-12-31\n"
for name in names:
    expected += f"\n{name}\n  2027-01-08 to 2027-10-27: can't be kept\n"
    if name in names[:5]:
        expected += "  2027-10-28 to 2030-12-31: can be kept\n"
        expected += "  apply on 2027-11-01: issued 2027-12-01, expires 2032-11-30\n"
    else:
        expected += "  2027-10-28 to 2027-12-31: can be kept\n"
        expected += "  2028-01-01 to 2030-12-31: can be renewed\n"

near, far = still_aboard("2030-12-31", "2026"), still_aboard("9999-12-31", "0226")
near_report, far_report = compare("status", near, far)
assert far_report == near_report
assert compare("plan plan.json", near, far) == (expected, expected)

# Every kind of event, both before today and after a contract.
def voyage(year):
    return [
        dict(event="join", on=f"{year}-01-01", **berth),
        dict(event="promotion", on=f"{year}-02-01", rank="mate"),
        dict(event="waters", on=f"{year}-03-01", waters="ocean"),
        dict(event="yard", **span(f"{year}-04-01", f"{year}-05-01")),
        dict(event="training", course="radar", **span(f"{year}-06-01", f"{year}-07-01")),
        dict(event="leave", on=f"{year}-08-01")]

save("contract", period=span("2027-02-01", "2027-08-31"), **berth)
near = voyage(2026) + voyage(2028) + [issue for issue in issues if issue["issued"] > "2023"]
near.append(dict(event="certificate", name="C0", issued="2026-01-01", expires="2030-12-31"))
date = r"\d{4}-\d\d-\d\d"

# Moves a date and all those beyond it far from today. They stay in order, so the record is accepted.
def moved_from(edge):
    def move(found):
        day = found[0]
        years = -2000 if day <= edge < "2027" else 7900 if "2027" < edge <= day else 0
        return f"{int(day[:4]) + years:04}{day[4:]}"
    return json.loads(re.sub(date, move, json.dumps(near)))

# So each gap between two of the record's dates takes a turn at lasting thousands of years.
for edge in sorted(set(re.findall(date, json.dumps(near)))):
    for command in ["status", "explain C0", "offer contract.json", "plan plan.json"]:
        compare(command, near, moved_from(edge))
END
