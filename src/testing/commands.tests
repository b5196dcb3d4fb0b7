// Runs the real main on a simulated machine.
import json
import time
import server/scenarios { CommandResult, move_clock, read_file, run_command, write_file }
import ../logbook { Logbook }
import ../main as program

// Runs a test once these commands have made the logbook. The simulated clock is in March 2027.
pub fn with_entries(commands: [Str], body: fn()) {
  scenarios.run(program.main, autostart: false, () => {
    for command in commands { _ = litter(command) }
    body()
  })
}

pub fn set_today(date: Str) {
  noon = time.parse("{date}T12:00:00Z") else panic("that's a date")
  move_clock(noon - Clock.now())
}

// Runs a command that has to succeed, and returns what it printed, less the last line break.
pub fn litter(arguments: Str) -> Text {
  outcome = run_command(arguments)
  expect outcome.stderr == "" and outcome.exit_code == 0
  outcome.stdout.strip_suffix("\n") else panic("a command's last line is ended")
}

// The command has to fail with this message, and leave the file as it was.
pub fn expect_refusal(arguments: Str, message: Str) {
  before = read_file("litter.json")
  expect run_command(arguments) == CommandResult { exit_code: 1, stderr: "litter: {message}\n" }
  expect read_file("litter.json") == before
}

// The command has to report that the file is damaged, and leave it as it was.
pub fn expect_damage(arguments: Str, reason: Str = "") {
  before = saved_text()
  outcome = run_command(arguments)
  expect outcome.exit_code == 1 and outcome.stdout == ""
  expect outcome.stderr.contains("is damaged") and outcome.stderr.contains(reason)
  expect saved_text() == before
}

pub fn saved_text() -> Text { read_file("litter.json") else panic("it was saved") }
pub fn saved_book() -> Logbook { json.decode_saved<Logbook>(saved_text()) }

pub fn save_text(text: Str) { write_file("litter.json", text) }
pub fn save_book(book: Logbook) { save_text(json.encode(book)) }

pub fn edit_by_hand(was: Str, now: Str) { save_text(saved_text().replace(was, now)) }
