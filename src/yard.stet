// The yard's books. Other modules can read the tables, and only this one can change them.
import server/store
import ./names { Label, Name }

pub type End = top | bottom

// `draws_from` is the end that the pile's equipment takes chips from.
pub data Pile { draws_from: End }

pub data Supplier { company: Label }

pub type Yard {
  pub readonly piles: store.Table<Text, Pile> = store.Table(),
  pub readonly suppliers: store.Table<Text, Supplier> = store.Table(),
}

pub Yard is store.Tables

pub fn Yard.new() -> Yard { Yard {} }

// Adds a pile, or changes its equipment.
pub fn Yard.set_pile(edit self, name: Name, pile: Pile) { @piles.put(name, pile) }

pub fn Yard.set_supplier(edit self, name: Name, supplier: Supplier) {
  @suppliers.put(name, supplier)
}
