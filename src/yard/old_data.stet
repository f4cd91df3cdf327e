// All that the yard does for data that an earlier version of the server saved. The other parts ask
// the functions here, and needn't know whose data it is. test/old_data has a sample from each
// version.
//
// 1. The first saved piles, suppliers, postings, loads, layers, feed and keys. It didn't save its
//    draws, so they're *fixed*: nothing can undo them. Its postings have `is_redoable` false. A
//    result was only kept on its load, with no sender or time.
// 2. The second also saved each draw and what it took, but not whose draw it was, so its postings
//    have no `serial` either. It gave each portion a serial number, whether it was fed or laid, and
//    a draw's ended with its own. Its rows of `Taken` have no `last_fed`.
// 3. The third added corrections, notices, the record of results, and a posting's `serial`. It gave
//    the feed its own numbers, and a layer's key its fourth part.
// 4. The fourth added figures.
// 5. The fifth added retractions, refused withdrawals, a correction's `end` and the record of
//    revoked keys. Earlier results and figures are in round 0, and keys that were revoked earlier
//    are gone. That's still the format today.
part of yard

// Stored names and layouts.

pub Yard is store.Tables {
  layers as store.key_version(2, by: upgrade_layer_key)

  // Stored data fixes these names, and those of `Retracted` and `Load`.
  results as "readings"
  figures as "agreements"
}

pub Retracted is store.Row {
  result as "reading"
  figure as "agreement"
}

fn upgrade_layer_key(old: (Text, Moment, Int)) -> LayerKey? { (old.0, old.1, old.2, 0) }

Taken is store.Row {
  version = 2
  fn upgrade(take old: List<((Text, Moment, Int), Portion)>) -> Taken {
    cuts = old.map((((pile, at, serial), portion)) => ((pile, at, serial, 0), portion))
    Taken { cuts, last_fed: none }
  }
}

// This is far below the serial numbers that the first two versions used in the feed.
const feed_numbers_start = -(1 << 62)

pub data PostingIndexes {
  // The first version's draws, by their pile and their time.
  fixed_draws: store.Index<(Text, Moment)>,
  // The second version's, by when they were weighed and when they were posted.
  unnumbered_draws: store.Index<(Moment, Moment)>,
}

pub PostingIndexes is store.Indexes<Text, Posting> {
  fn add_keys(edit self, _id: Text, posting: Posting) {
    pile = posting.ticket.movement.source() else return
    if not posting.is_redoable {
      @fixed_draws.add((pile, posting.ticket.at))
    } else if posting.serial is none {
      @unnumbered_draws.add((posting.ticket.at, posting.posted_at))
    }
  }
}

// The first version's fixed draws.

fn Yard.check_not_too_late(self, ticket: Ticket) {
  claim fails == @precedes_fixed_draw(ticket)
  claim if fails refusal { refusal is :too_late }

  if ticket.movement.piles().any(pile => @has_fixed_draw(pile, ticket.at)) { fail Refusal.too_late }
}

// A pile that a ticket only reaches through a transfer needn't be asked about. That transfer would
// have been refused itself.
fn Yard.has_fixed_draw(self, pile: Str, after: Moment) -> Bool {
  latest = @postings.all_by(it => it.fixed_draws).under(pile).reversed().limit(1).values().first()
  latest is some(posting) and posting.ticket.at > after
}

// Whether a draw of the first version's, from a pile that this revision of a ticket names, comes
// after it. If they were weighed and posted at the same times, the draw counts as the later.
fn Yard.has_fixed_draw_after(self, posting: Posting, ticket: Ticket) -> Bool {
  ticket.movement.piles().any(pile => {
    if @has_fixed_draw(pile, ticket.at) { return true }
    ties = @postings.all_with_key(it => it.fixed_draws, (pile, ticket.at)).values()
    not posting.is_redoable and ties.any(draw => draw.posted_at >= posting.posted_at)
  })
}

// The tickets that the first two versions saved with no serial number. It's found when a correction
// first moves the ticket's chips, and is saved with that correction.

// Returns the ticket's serial number, or none if the correction would change or redo a draw of the
// first version's.
fn Yard.serial_to_rebook(self, id: Str, latest: Revision, after: Ticket?) -> Int? {
  posting = @postings.get(id) else panic("only a ticket that was posted has revisions")
  if @has_fixed_draw_after(posting, latest.ticket) { return none }
  if after is some(ticket) and @has_fixed_draw_after(posting, ticket) { return none }
  if latest.serial is some(serial) { return serial }
  if latest.ticket.movement is :delivery(pile, _, _) {
    return @serial_of_load(id, pile, latest.ticket)
  }

  if posting.is_redoable { @serial_of_draw(id, latest.ticket) } else { none }
}

// Returns the serial number of a draw's ticket, or none if the draw is fixed.
fn Yard.serial_of_saved_draw(self, id: Str, latest: Revision) -> Int? {
  if @postings.get(id)?.is_redoable != true { return none }
  latest.serial else @serial_of_draw(id, latest.ticket)
}

// The number is in the key of the load's first layer, whose chips are still there or in what draws
// took. If some are in neither, then a draw of the first version's took them.
fn Yard.serial_of_load(self, id: Str, pile: Str, ticket: Ticket) -> Int? {
  var parts = List<(Int, Int)>()
  for (layer, portion) in @layers.all().under((pile, ticket.at)).to_list() {
    if portion.load == id { parts.push((layer.2, portion.wet_kg)) }
  }

  for row in @taken.all().from(ticket.at) {
    for (layer, portion) in row.value().cuts {
      if portion.load == id and layer.0 == pile and layer.1 == ticket.at {
        parts.push((layer.2, portion.wet_kg))
      }
    }
  }

  // Transfers with the same time may have brought some of it back, in later layers.
  first = try parts.map(part => part.0).min()
  if parts.filter(part => part.0 == first).sum(part => part.1) == ticket.wet_kg {
    first
  } else {
    none
  }
}

// The second version saved its draws, but not whose they were. So the tickets that are alike, in
// the order of posting and then of their ids, are paired with the draws that are like them. Those
// that a correction has numbered are left out of both, and a newer ticket's draw comes last.
fn Yard.serial_of_draw(self, id: Str, ticket: Ticket) -> Int {
  alike = @postings
    .all_by(it => it.unnumbered_draws)
    .under(ticket.at)
    .to_list()
    .filter(((other, posting)) => {
      posting.ticket.moves_like(ticket) and @latest(other).serial is none
    })

  candidates = @draws.all().under(ticket.at).to_list().filter((((_, serial), draw)) => {
    ticket.draw(draw.end) == draw and @corrections.count_by(it => it.serial, serial) == 0
  })

  place = alike.find_where(((other, _)) => other == id) else panic("a ticket is like itself")
  ((_, serial), _) = candidates.get(place) else panic("the second version saved each draw")
  serial
}

// The portions that the second version numbered in its own way.

// Where a transfer laid the portion at `index`.
fn Taken.layer_key(self, pile: Str, turn: Turn, index: Int) -> LayerKey {
  if @last_fed is none { return (pile, turn.0, @number_of(index, last: turn.1), 0) }
  (pile, turn.0, turn.1, index)
}

// Where a withdrawal fed the portion at `index`.
fn Taken.feed_key(self, turn: Turn, index: Int) -> (Moment, Int) {
  (turn.0, @number_of(index, last: @last_fed else turn.1))
}

// A draw's portions have consecutive numbers, up to `last`.
fn Taken.number_of(self, index: Int, last: Int) -> Int { last - @cuts.size + 1 + index }

// The results that the first two versions kept off the record.

// A load's results, oldest first.
pub fn Yard.results_of(self, ticket: Str) -> List<Result> {
  var results = @results.all().under(ticket).values()
  if @unrecorded_result(ticket) is some(row) { results.push(row) }
  results
}

// A result that the first or second version saved, and that's only on its load so far.
fn Yard.unrecorded_result(self, ticket: Str) -> Result? {
  moisture = try @loads.get(ticket)?.result
  if @results.all().under(ticket).values().any(saved => saved.moisture == moisture) { return none }
  Result { moisture, revision: 1, by: none, recorded_at: none }
}

// This has to come before anything that takes a result off its load.
fn Yard.record_old_result(edit self, ticket: Str) {
  claim @has_recorded_result(ticket, @loads.row(ticket)?.result)
    and records_nothing_new(old self, self)

  if @unrecorded_result(ticket) is some(row) { @record_result(ticket, row) }
}
