// All that has happened to a ticket, and the order that it happened in.
part of yard

pub type Event =
  | posting(Posting)
  | correction(revision: Int, correction: Correction)
  | figure(Figure)
  | result(Result)
  | retraction(Retraction)

// Times can tie or go back, so they don't give the order. Instead each event is saved with the
// revision that its ticket had, and the *round* that its load was in. A retraction ends a round.
fn Yard.round(self, id: Str) -> Int { @retractions.count_under(id) }

// A revision begins with its own event, whatever the round. In a round, the figures come before the
// results, since a load that has a result is given no figure.
type Stage = revision | figure | result | retraction

// Events are sorted by these fields in turn. `number` is a figure's or a result's among its load's.
data Place { revision: Int, round: Int = 0, stage: Stage, number: Int = 0 }

fn Place.sort_key(self) -> (Int, Int, Int, Int) { (@revision, @round, Int(@stage), @number) }

// Oldest first.
pub fn Yard.history(self, id: Str) -> List<Event> {
  posting = @postings.get(id) else panic("only a ticket that was posted has a history")
  var events: List<(Place, Event)> = [(Place { revision: 1, stage: :revision }, :posting(posting))]
  for ((_, revision), correction) in @corrections.all().under(id).to_list() {
    events.push((Place { revision, stage: :revision }, :correction(revision, correction)))
  }

  for number, figure in @figures.all().under(id).values() {
    place = Place { revision: figure.revision, round: figure.round, stage: :figure, number }
    events.push((place, :figure(figure)))
  }

  for number, result in @results_of(id) {
    place = Place { revision: result.revision, round: result.round, stage: :result, number }
    events.push((place, :result(result)))
  }

  for ((_, round), retraction) in @retractions.all().under(id).to_list() {
    place = Place { revision: retraction.revision, round, stage: :retraction }
    events.push((place, :retraction(retraction)))
  }

  events.sort_by(((place, _)) => place.sort_key())
  events.map(((_, event)) => event)
}
