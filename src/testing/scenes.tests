// A whole generated logbook, and what its entries alone say about a stretch.
import ../logbook { Cleanup, Logbook }
import ../stretches { Span, Stretch }
import ../survey { Survey }
import ./commands
import ./samples { Notice, Notices, Stiles, Walk, start_of, step }

// A walk that's shrunk to a metre for each 100, so that it makes a heap, or cuts a very short part.
pub data Spot { walk: Walk }
pub type Spots = List<Spot> where it.size <= 6

fn Spot.cleanup(self) -> Cleanup {
  var cleanup = @walk.cleanup()
  span = cleanup.stretch.span
  cleanup.stretch.span = Span { from: span.from / step, to: span.to / step }
  cleanup
}

pub data Scene { walks: List<Walk>, spots: Spots, notices: Notices, stiles: Stiles }

// Spots draw crews to a few metres, and gates keep them off much of the bank. So this runs the test
// with and without each of those.
pub fn Scene.each_form(self) -> Scene {
  Scene { ..self, spots: each<Spots>([], @spots), stiles: each<Stiles>([], @stiles) }
}

// In the order that they were entered.
pub fn Scene.cleanups(self) -> List<Cleanup> {
  @walks.map(walk => walk.cleanup()) + @spots.map(spot => spot.cleanup())
}

pub fn Scene.book(self) -> Logbook {
  var book = samples.generated_book([], [], @stiles)
  for cleanup in @cleanups() { _ = book.add_cleanup(cleanup, today: cleanup.date) }
  for notice in @notices { _ = book.add_closure(notice.closure()) }
  book
}

pub fn Scene.survey(self, period: Int) -> Survey { Survey.of(@book(), start_of(period)) }

// What a command prints, when its date is the start of a period.
pub fn Scene.output(self, command: Str, period: Int) -> Text {
  commands.save_book(@book())
  commands.litter("{command} --date {start_of(period)}")
}

// The cleanups so far that touched a stretch, in the order that they count.
pub fn Scene.cleanups_on(self, stretch: Stretch, period: Int) -> List<Cleanup> {
  date = start_of(period)
  @cleanups()
    .filter(cleanup => cleanup.date <= date and cleanup.stretch.overlaps(stretch))
    .sorted_by(cleanup => cleanup.date)
}

pub fn Scene.notices_on(self, stretch: Stretch, period: Int) -> List<Notice> {
  @notices.filter(notice => notice.is_in_force(period) and notice.stretch().overlaps(stretch))
}
