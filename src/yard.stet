// The yard's books. Other modules can read the tables, and only this one can change them.
import server/store
import ./names { Name }

pub type End = top | bottom

// `draws_from` is the end that the pile's equipment takes chips from.
pub data Pile { draws_from: End }

pub type Yard { pub readonly piles: store.Table<Text, Pile> = store.Table() }
pub Yard is store.Tables

pub fn Yard.new() -> Yard { Yard {} }

// Adds a pile, or changes its equipment.
pub fn Yard.set_pile(edit self, name: Name, pile: Pile) { @piles.put(name, pile) }
