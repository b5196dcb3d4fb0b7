// The command line. The clock and the output are only used here, and the file only in storage.
import cli
import io
import system
import time { Date }
import zone
import ./access { Carry }
import ./bags { Bags, Hundredths }
import ./logbook {
  Bank, Cause, Cleanup, Closure, Entry, Gate, GateName, Length, Logbook, Name, Outcome,
}
import ./plans { Crews, Volunteers }
import ./ranges { Range }
import ./reports
import ./routes { Reach }
import ./storage
import ./stretches { Metres, Stretch }
import ./survey { Survey }

// So no command can get round the lock, or the check of what's saved.
claim never uses files except [files.read, storage.change]

// Learns how fast each stretch of riverbank refills with litter, and says where to send crews.
// A stretch is a bank's name and a range of metres along it, as in: north 200-900
// Either end of a range may be a gate, as in: north 200-Weir
data Options {
  file: cli.File?,  // where the records are kept (default: litter.json)
  command: Command,
}

Options is cli.Cli { file as "-f --file FILE", command as "COMMAND" }

type Command =
  | bank(name: Name, metres: Length)  // add a bank, or change its length
  | cleanup(Report)  // enter an outing, as in: cleanup north 200-900 12 unfinished
  | flood(Notice)  // enter a flood, on a stretch or a whole bank
  | close(Notice)  // close a stretch or a whole bank to crews
  | end(entry: Int, End)  // give a flood or a closure its last day
  | status(Status)  // show what's known about each part of the bank
  | plan(Request)  // recommend an outing for each crew, as in: plan 6 4 10
  | log  // list what has been entered
  | remove(entry: Int)  // remove an entry that was a mistake
  | remove_bank(name: Text)  // remove a bank that has no entries or gates
  | gate(bank: Text, metre: Metres, name: GateName)  // add a way on to a bank, or move it
  | gates  // list the gates
  | remove_gate(bank: Text, name: GateName)  // remove a gate

data Report {
  bank: Text,
  range: Range,
  bags: Bags,
  outcome: Outcome,
  date: Date?,  // the day of the outing (default: today)
}

Report is cli.Cli {
  bank as "BANK"
  range as "FROM-TO"
  bags as "BAGS"
  outcome as "OUTCOME"
  date as "--date DATE"
}

data Notice {
  bank: Text,
  range: Range?,
  date: Date?,   // the first day (default: today)
  until: Date?,  // the last day (default: until it's ended)
}

Notice is cli.Cli {
  bank as "BANK", range as "FROM-TO", date as "--date DATE", until as "--until DATE"
}

data End {
  until: Date?,  // the last day (default: today, unless it's already over)
}

End is cli.Cli { until as "--until DATE" }

data Status {
  bank: Text?,
  date: Date?,       // the day to show (default: today)
  fold: Length = 1,  // fold rows that are shorter than this into their neighbours
}

Status is cli.Cli {
  bank as "BANK", date as "--date DATE", fold as "--fold METRES"
}

type CrewSizes = List<Volunteers> where it.size > 0
type BagsEach = Hundredths where it > 0

data Request {
  sizes: CrewSizes,
  date: Date?,                       // the day of the outings (default: today)
  bags_each: BagsEach = 3,           // the bags that one volunteer can fill
  reach: Reach = 1500,               // the metres of bank that one crew can cover
  carry: Carry = plans.usual_carry,  // the farthest that a crew may be from its gate
}

Request is cli.Cli {
  sizes as "PEOPLE"
  date as "--date DATE"
  bags_each as "--bags-each BAGS"
  reach as "--reach METRES"
  carry as "--carry METRES"
}

fn enter_bank(edit book: Logbook, bank: Bank) -> Text {
  book.set_bank(bank)
  "{bank.name} runs from 0 to {bank.length} m.\n"
}

fn enter_gate(edit book: Logbook, gate: Gate) -> Gate {
  book.set_gate(Gate { ..gate, bank: book.bank(gate.bank).name })
}

fn enter_cleanup(edit book: Logbook, report: Report, today: Date) -> Cleanup {
  bank = book.bank(report.bank).name
  entry = Cleanup {
    number: 0,
    date: report.date else today,
    stretch: Stretch { bank, span: report.range.span_on(bank, book) },
    bags: report.bags,
    outcome: report.outcome,
  }

  book.add_cleanup(entry, today)
}

fn enter_closure(edit book: Logbook, cause: Cause, notice: Notice, today: Date) -> Entry {
  bank = book.bank(notice.bank).name
  entry = Closure {
    number: 0,
    cause,
    bank,
    span: notice.range?.span_on(bank, book),
    first_day: notice.date else today,
    last_day: notice.until,
  }

  :closure(book.add_closure(entry))
}

fn show_status(book: Logbook, status: Status, today: Date) -> Text {
  only_bank: Text? = if status.bank is some(name) { book.bank(name).name } else { none }
  reports.status(Survey.of(book, status.date else today), only_bank, status.fold)
}

fn show_plan(book: Logbook, request: Request, today: Date) -> Text {
  if book.banks.is_empty() { return reports.no_banks }
  crews = Crews {
    sizes: request.sizes,
    bags_each: F64(request.bags_each),
    reach: request.reach,
    carry: request.carry,
  }

  reports.plan(
    crews,
    plans.plan(book, request.date else today, crews),
    has_gates: not book.gates.is_empty(),
  )
}

// Returns what to print. `file` is the name that was given for the path, if any.
fn run(command: Command, path: Path, file: Text?) -> Text {
  // A command is saved in one go, and one that only shows something saves nothing.
  claim storage.change.calls.size <= 1
  claim if command is :status(_) | :plan(_) | :log | :gates { storage.change never called }
  claim if succeeds and not (command is :status(_) | :plan(_) | :log | :gates) {
    io.update returned _
  }

  today = zone.local(system.time_zone()).to_local(Clock.now()).date
  match command {
    :bank(name, length) =>
      storage.change(path, (edit book) => enter_bank(edit book, Bank { name, length }))
    :cleanup(report) => storage.change(path, (edit book) => {
      cleanup = enter_cleanup(edit book, report, today)
      reports.entered(:cleanup(cleanup), file)
        + reports.counts_later_than(book.earlier_that_day(cleanup))
    })
    :flood(notice) => storage.change(path, (edit book) => {
      reports.entered(enter_closure(edit book, :flooded, notice, today), file)
    })
    :close(notice) => storage.change(path, (edit book) => {
      reports.entered(enter_closure(edit book, :closed, notice, today), file)
    })
    :end(number, end) => storage.change(path, (edit book) => {
      reports.entered(:closure(book.end_closure(number, end.until, today)), file)
    })
    :status(status) => show_status(storage.load(path), status, today)
    :plan(request) => show_plan(storage.load(path), request, today)
    :log => reports.log(storage.load(path))
    :remove(number) => storage.change(path, (edit book) => reports.removed(book.remove(number)))
    :remove_bank(name) => storage.change(path, (edit book) => {
      book.remove_bank(name)
      "Removed {name}.\n"
    })
    :gate(bank, metre, name) => storage.change(path, (edit book) => {
      reports.gate_line(enter_gate(edit book, Gate { bank, metre, name }))
    })
    :gates => reports.gates(storage.load(path))
    :remove_gate(bank, name) => storage.change(path, (edit book) => {
      gate = book.remove_gate(book.bank(bank).name, name)
      "Removed {gate.name}.\n"
    })
  }
}

fn main() -> u8 {
  options = cli.read<Options>("litter") catch e { return cli.report(e) }
  path: Path = options.file?.path() else "litter.json"
  output = run(options.command, path, options.file?.text()) catch failure {
    message: Text = match failure {
      logbook.Refusal(refusal) => refusal.message()
      storage.Damaged(damaged) => "{path} is damaged, and was left as it is: {damaged.reason}"
      io.Error(e) => "{e}"
      zone.UnknownZone(e) => "{e}"
    }

    return io.report(1, "litter: {system.unquoted_line(message)}")
  }

  io.with_stdout(add => add(output)) catch e {
    return io.report(3, "litter: the command worked, but its output was lost: {e}")
  }

  0
}
