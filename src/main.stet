// The command that drives the library in sea_time/.
import cli
import io
import json { Json }
import printf
import system
import time
import ./reports
import ./sea_time/contracts { Contract }
import ./sea_time/dates { Day }
import ./sea_time/dossiers { Dossier }
import ./sea_time/plans { Plan }
import ./sea_time/records { Record }
import ./sea_time/requirements { Rulebook }

// Counts a seafarer's qualifying service toward each certificate.
data Options {
  rulebook: cli.File,  // the certificate requirements, as JSON
  record: cli.File,    // the seafarer's record, as JSON
  today: time.Date?,   // the day to answer for, if it isn't today in UTC
  command: Command,
}

type Command =
  | status                      // show which certificates can be kept or sought
  | offer(contract: cli.File)   // show what a contract would add
  | plan(file: cli.File)        // show what several contracts would lead to, and when to apply
  | explain(certificate: Text)  // show what each stretch earned toward a certificate

Options is cli.Cli { today as "--today DATE", command as "COMMAND" }

type InvalidFile { name: Text, problem: json.Error }

InvalidFile is Shown {
  fn text(self) -> Text { "{@name}: {@problem}" }
}

fn load<T: Json + Owned>(file: cli.File) -> T {
  contents = io.read(file.path())
  json.decode_strict<T>(contents) catch problem { fail InvalidFile { name: file.text(), problem } }
}

fn answer(options: Options) -> List<Text> {
  today = Day.from_date(options.today else time.date(Clock.now()))
  dossier = Dossier(load<Rulebook>(options.rulebook), load<Record>(options.record), today)
  match options.command {
    :status => reports.status(dossier)
    :offer(contract) => reports.offer(dossier, load<Contract>(contract))
    :plan(file) => reports.plan(dossier, load<Plan>(file))
    :explain(certificate) => reports.explain(dossier, certificate)
  }
}

fn main() -> u8 {
  options = cli.read<Options>("seatime") catch e { return cli.report(e) }
  lines = answer(options) catch e {
    exit_code: u8 = if e is io.Error(_) { 2 } else { 1 }
    return io.report(exit_code, "seatime: {system.unquoted_line("{e}")}")
  }

  // The names come from other people's files, and mustn't be able to forge a line.
  for line in lines { Console.print(printf.replace_control_chars(line)) }

  0
}
