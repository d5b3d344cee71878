// The queue's tables, and the rules that every change to them has to follow.
import server/saved_state
import server/store
import ./terms { Name, ShowLength, ViewCount }

pub data Show { length: ShowLength, view_count: ViewCount }

pub data State { shows: store.Table<Name, Show> = store.Table() }

pub State is store.Tables

pub const database = saved_state.Database<State>.new()

pub State is saved_state.Stored {
  fn rules(_before: State, _after: State, edit _tx: saved_state.Tx) {}
}
