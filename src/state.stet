// The stored data, and the rules that every change to it has to follow.
import server/rules
import server/saved_state { Tx }
import server/store
import ./accounts { Account }
import ./refusal { Refusal }
import ./words { Name }

pub type State { pub accounts: store.Table<Name, Account> = store.Table() }

pub State is store.Tables

pub State is saved_state.Stored {
  fn rules(_before: State, _after: State, edit _tx: Tx) {}
}

pub const database = saved_state.Database<State>.new()

// Makes one change, and returns once it's on disk. If it's refused, none of its edits are kept.
pub fn change<T: Copy + Owned>(apply: fn(edit State, edit Tx) -> T fails Refusal) -> T {
  database.change(rules.no_caller(), (state, tx) => apply(edit state, edit tx))
}

pub fn State.account(self, name: Name) -> Account { @accounts.get(name) else fail Refusal.missing }

pub fn State.account_to_edit(edit self, name: Name) -> edit Account fails Refusal {
  edit account = @accounts.get_to_edit(name) else fail Refusal.missing
  account
}
