// What's known about each part of the bank on one day, worked out by replaying the logbook.
import time { Date }
import ./bags { Bags }
import ./logbook { Cleanup, Logbook }
import ./stretches { Stretch }

pub type Condition =
  | unknown                                // Nobody has been there.
  | cleared(Date)                          // The last crew finished.
  | unfinished(Date, last_cleared: Date?)  // The last crew left litter behind.

pub fn Condition.last_cleared(self) -> Date? {
  match self {
    :unknown => none
    :cleared(date) => date
    :unfinished(_, date) => date
  }
}

pub fn Condition.last_visit(self) -> Date? {
  match self {
    :unknown => none
    :cleared(date) | :unfinished(date, _) => date
  }
}

fn Condition.after(self, cleanup: Cleanup) -> Condition {
  match cleanup.outcome {
    :finished => :cleared(cleanup.date)
    :unfinished => :unfinished(cleanup.date, @last_cleared())
  }
}

// A piece of bank whose every metre has the same history.
pub data Part {
  stretch: Stretch,
  condition: Condition = :unknown,
  collected: Bags = 0,  // Its shares of all the cleanups so far.
}

pub data Survey { date: Date, parts: List<Part> }

// Entries that are dated after `date` play no part.
pub fn Survey.of(book: Logbook, date: Date) -> Survey {
  cleanups = book.cleanups.filter(each => each.date <= date).sorted_by(each => each.date)
  var survey = Survey { date, parts: unvisited_parts(book, cleanups.map(each => each.stretch)) }
  for cleanup in cleanups { survey.record_cleanup(cleanup) }
  survey
}

fn unvisited_parts(book: Logbook, named: [Stretch]) -> List<Part> {
  book.banks.flat_map(bank => stretches.split(bank.whole(), named)).map(stretch => Part { stretch })
}

fn Survey.record_cleanup(edit self, cleanup: Cleanup) {
  var walked = List<Int>()
  for at, part in @parts {
    if cleanup.stretch.contains(part.stretch) { walked.push(at) }
  }

  lengths = walked.map(at => F64(@parts[at].stretch.span.length()))
  for index, share in bags.share(cleanup.bags, bags.weights_for(lengths)) {
    edit part = @parts[walked[index]]
    part.condition = part.condition.after(cleanup)
    part.collected += share
  }
}
