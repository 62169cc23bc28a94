// The stored data. Each key begins with a site's name, so a site's rows are read together.
import server/saved_state
import server/store
import ./rejection { Rejection }
import ./site { Declaration, Name, PageState }

// A report reads a whole site, so these quotas bound its time and memory.
pub data Quotas { declarations: Size = 1_000 }

pub type State { declarations: store.Table<(Name, PageState), Declaration> = store.Table() }
pub State is store.Tables

pub const database = saved_state.Database<State>.new()

pub State is saved_state.Stored {
  fn rules(_before: State, _after: State, edit _tx: saved_state.Tx) {}
}

// Replaces any earlier declaration of this page state. If this fails, discard the State.
pub fn State.declare(
  edit self,
  site_name: Name,
  page_state: PageState,
  declaration: Declaration,
  quotas: Quotas = Quotas {},
) {
  @declarations.put((site_name, page_state), declaration)
  if @declarations.count_under(site_name) > quotas.declarations { fail Rejection.full }
}
