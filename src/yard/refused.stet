// The withdrawals that got `too_little`. The belt has fed those chips to the mill though the books
// can't show it, so a manager is told. They aren't tickets, and their ids are still free.
part of yard

pub data RefusedWithdrawal { at: Moment, wet_kg: WetKg, pile: Name }

pub data RefusedIndexes { at: store.Index<Moment> }

pub RefusedIndexes is store.Indexes<Text, RefusedWithdrawal> {
  fn add_keys(edit self, _id: Text, withdrawal: RefusedWithdrawal) { @at.add(withdrawal.at) }
}

// Lists a withdrawal in place of any with its id, unless a ticket with that id has been accepted.
pub fn Yard.add_refused(edit self, id: TicketId, withdrawal: RefusedWithdrawal) {
  claim if @postings.has(id) { identical(self, old self) } else { @refused.row(id) == withdrawal }
  claim @refused.differs_only_at(old @refused, id)

  // It moves no chips, and takes no id.
  claim identical(self, Yard { ..old self, refused: @refused })

  if not @postings.has(id) { @refused.put(id, withdrawal) }
}

pub fn Yard.dismiss_refused(edit self, id: Str) {
  claim identical(self, Yard { ..old self, refused: @refused })

  @refused.remove(id)
}
