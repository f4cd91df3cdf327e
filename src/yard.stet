// The tables of the yard's books. Other modules can read them, and only this one can change them.
// Each of its parts in yard/ has one job, and those in yard/terms/ have the terms that claims use.
part yard/corrections, yard/drawing, yard/figures, yard/history, yard/notices, yard/old_data
part yard/posting, yard/redo, yard/refused, yard/results, yard/retractions, yard/ticket
part yard/terms/corrections, yard/terms/drawing, yard/terms/layers, yard/terms/loads
part yard/terms/posting, yard/terms/redo, yard/terms/results

import json { Json }
import server/store
import ./changes { Changes }
import ./loads { Delivery, Load, Moisture, WetKg }
import ./names { Label, Name, TicketId }
import ./totals

// `draws_from` is the end that the pile's equipment takes chips from.
pub data Pile { draws_from: End }

pub data Supplier { company: Label }

// Some of one load's chips. It has no time of its own: their age is always their load's.
pub data Portion { load: Text, wet_kg: WetKg }

// A layer's pile, the turn of the ticket that laid it there, and its place among that ticket's
// portions. So a pile's layers are in order from its bottom to its top.
pub type LayerKey = (Text, Moment, Int, Int)

pub type Layers = store.Table<LayerKey, Portion>

// `untested` has the unsettled loads. It keeps that name since the cursors that clients hold depend
// on it.
pub data LoadIndexes { untested: store.Index<Moment>, supplier: store.Index<(Text, Moment)> }

pub LoadIndexes is store.Indexes<Text, Load> {
  fn add_keys(edit self, _ticket: Text, load: Load) {
    @supplier.add((load.delivery.supplier, load.delivery.at))
    if load.settled_moisture() is none { @untested.add(load.delivery.at) }
  }
}

// A load's key is the ticket of its delivery.
pub type Loads = store.Table<Text, Load, store.InMemory, LoadIndexes>

pub type Yard {
  pub readonly piles: store.Table<Text, Pile> = store.Table(),
  pub readonly suppliers: store.Table<Text, Supplier> = store.Table(),
  // Each ticket that was accepted, as it was first posted, by its id.
  pub readonly postings: store.Table<Text, Posting, store.InMemory, PostingIndexes> = store.Table(),
  pub readonly corrections: Corrections = store.Table(),
  pub readonly notices: Notices = store.Table(),
  // By the id that each was sent with.
  pub readonly refused: store.Table<Text, RefusedWithdrawal, store.InMemory, RefusedIndexes> =
    store.Table(),
  pub readonly loads: Loads = store.Table(),
  // Each load's results, numbered from 0.
  pub readonly results: store.Table<(Text, Int), Result> = store.Table(),
  // Each load's agreed figures, numbered from 0.
  pub readonly figures: store.Table<(Text, Int), Figure> = store.Table(),
  // Each load's retractions, by the round that each ended.
  pub readonly retractions: store.Table<(Text, Int), Retraction> = store.Table(),
  pub readonly layers: store.Table<LayerKey, Portion> = store.Table(),
  // What was fed to the mill, by time and a number of the portion's own.
  pub readonly feed: store.Table<(Moment, Int), Portion> = store.Table(),
  pub readonly draws: store.Table<Turn, Draw> = store.Table(),
  taken: store.Table<Turn, Taken> = store.Table(),  // so that a draw can be undone
  last_serial: Int = 0,
  last_fed: Int = feed_numbers_start,  // the feed's last number
}

pub fn Yard.new() -> Yard { Yard {} }

// Adds a pile, or changes its equipment.
pub fn Yard.set_pile(edit self, name: Name, pile: Pile) { @piles.put(name, pile) }

pub fn Yard.set_supplier(edit self, name: Name, supplier: Supplier) {
  @suppliers.put(name, supplier)
}

fn Yard.update_load(edit self, ticket: Str, change: fn(edit Load)) {
  if not @loads.update(ticket, change) { panic("no such load") }
}

// The load that a stored portion is from.
pub fn Yard.load_of(self, portion: Portion) -> Load {
  @loads.get(portion.load) else panic("a load is only removed along with its chips")
}
