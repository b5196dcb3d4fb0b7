// A slow model of what the gates serve, which goes by the words in README.md and NOTES.md.
import ../logbook { Gate }
import ../stretches { Metres, Span, Stretch }
import ./samples { ShortReach, Side, Stile, step }
import ./scenes { Scene }

// A plan may be for twelve periods after the last entry.
pub type PlanPeriod = Int where 0 <= it <= 17

pub data Ways { scene: Scene, period: PlanPeriod, carry: ShortReach }

fn Ways.is_closed(self, bank: Str, from: Metres, to: Metres) -> Bool {
  stretch = Stretch { bank, span: Span { from, to } }
  not @scene.notices_on(stretch, @period).is_empty()
}

fn Ways.serves(self, stile: Stile, stretch: Stretch) -> Bool {
  metre = stile.post * step
  span = stretch.span
  stile.side.name == stretch.bank
    and [span.from, span.to].all(end => (end - metre).abs() <= @carry)
    and not @is_closed(stretch.bank, min(span.from, metre), max(span.to, metre))
}

pub fn Ways.can_enter(self, stretch: Stretch) -> Bool {
  @scene.stiles.all(stile => stile.side.name != stretch.bank)
    or @scene.stiles.any(stile => @serves(stile, stretch))
}

pub fn Ways.gate_for(self, stretch: Stretch) -> Gate? {
  @scene.stiles
    .filter(stile => @serves(stile, stretch))
    .map(stile => stile.gate())
    .sorted_by(gate => gate.metre)
    .sorted_by(
      gate => max((stretch.span.from - gate.metre).abs(), (stretch.span.to - gate.metre).abs())
    )
    .first()
}

pub fn Ways.no_way_in(self) -> List<Stretch> {
  var listed = List<Stretch>()
  for side in Side.all {
    for from in 0..8 * step {
      metre = Stretch { bank: side.name, span: Span { from, to: from + 1 } }
      if @is_closed(side.name, from, from + 1) or @can_enter(metre) { continue }
      if listed.last() is some(last) and last.bank == side.name and last.span.to == from {
        listed[listed.size - 1].span.to += 1
      } else {
        listed.push(metre)
      }
    }
  }

  listed
}
