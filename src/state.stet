// The stored data, and the rules that it follows. Rows are kept in memory, and each change is
// synced to a log on disk before its response is sent.
import error
import server/saved_state { Tx }
import server/store
import ./names { Label, Name }
import ./yard { Yard }

// Whom a key was given to.
pub type Holder = scale | lab | supplier(Name)

// Only the hash of a key's token is stored.
pub data ApiKey { label: Label, holder: Holder, hash: Text, issued_by: Text }

pub data KeyIndexes { hash: store.Index<Text> }

KeyIndexes is store.Indexes<Text, ApiKey> {
  fn add_keys(edit self, _id: Text, key: ApiKey) { @hash.add_unique(key.hash) }
}

pub type State {
  pub yard: Yard = Yard(),
  pub keys: store.Table<Text, ApiKey, store.InMemory, KeyIndexes> = store.Table(),  // by id
}

pub State is store.Tables

pub const database = saved_state.Database<State>.new()

pub State is saved_state.Stored {
  // A key that's revoked while its request is running saves nothing.
  fn check_caller(self, user: saved_state.AppUser, _now: Moment) {
    hash = user.key_hash else return
    if @keys.find(it => it.hash, hash) is none { fail error.new(401, code: "key_revoked") }
  }

  // This runs after every change, whichever route made it. If a rule is broken, nothing is saved.
  fn rules(_before: State, _after: State, edit _tx: Tx) {}
}
