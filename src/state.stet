// The stored data, and the rules that it follows. Rows are kept in memory, and each change is
// synced to a log on disk before its response is sent.
part rules/chips, rules/moisture, rules/refused, rules/tickets

import error
import server/saved_state { Tx }
import server/store
import ./access
import ./loads { Moisture }
import ./names { Label, Name }
import ./yard { Correction, Entry, Portion, Retracted, Ticket, Yard }

// Whom a key was given to.
pub type Holder = scale | lab | supplier(Name)

// Only the hash of a key's token is stored.
pub data ApiKey { label: Label, holder: Holder, hash: Text, issued_by: Text }

// All that's kept of a key once it's revoked. It has no hash, so no token can match it.
pub data KeyDetails { label: Label, holder: Holder, issued_by: Text }

pub fn ApiKey.details(self) -> KeyDetails {
  KeyDetails { label: @label, holder: @holder, issued_by: @issued_by }
}

pub data KeyIndexes { hash: store.Index<Text> }

KeyIndexes is store.Indexes<Text, ApiKey> {
  fn add_keys(edit self, _id: Text, key: ApiKey) { @hash.add_unique(key.hash) }
}

pub type State {
  pub yard: Yard = Yard(),
  pub keys: store.Table<Text, ApiKey, store.InMemory, KeyIndexes> = store.Table(),  // by id
  pub revoked_keys: store.Table<Text, KeyDetails> = store.Table(),  // by the id that each had
}

pub State is store.Tables

pub const database = saved_state.Database<State>.new()

pub State is saved_state.Stored {
  // A key that's revoked while its request is running saves nothing.
  fn check_caller(self, user: saved_state.AppUser, _now: Moment) {
    hash = user.key_hash else return
    if @keys.find(it => it.hash, hash) is none { fail error.new(401, code: "key_revoked") }
  }

  // This runs after every change, whichever route made it. If a rule is broken, nothing is saved.
  fn rules(before: State, after: State, edit tx: Tx) {
    // A new table won't compile until it's listed here. Give it a rule, or write `name: _`.
    State { yard, keys, revoked_keys } = after
    was = before.yard
    is_by_lab = access.is_by_lab(before, tx)

    // The yard's rules are in rules/, by subject. Their `proved require` lines only reach the
    // routes because this function has one of its own, so the rules on keys stay here.
    ticket_rules(was, yard, edit tx)
    chip_rules(was, yard, edit tx)
    result_rules(was, yard, is_by_lab, edit tx)
    figure_rules(was, yard, edit tx)
    retraction_rules(was, yard, is_by_lab, edit tx)
    refused_rules(was, yard, edit tx)

    // A history names a key only by its id.
    keys_are_remembered = revoked_keys.all_old_rows(before.revoked_keys, _ => false)
      and keys.all_changes(before.keys, (id, old_key, key) => {
        key is not none or revoked_keys.get(id) == old_key?.details()
      })

    kept_keys = tx.keeps_rule("a revoked key stays on record", keys_are_remembered)
    proved require kept_keys

    revoked_keys_are_gone = keys.all_changes(
      before.keys,
      (id, _, key) => key is none or not revoked_keys.has(id),
    ) and revoked_keys.all_changes(before.revoked_keys, (id, _, _) => not keys.has(id))

    // This is only guarded, since a proof doesn't know that `new_id` never repeats.
    tx.guard_rule("a revoked key never works again", revoked_keys_are_gone)
  }
}
