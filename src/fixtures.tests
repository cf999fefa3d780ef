// Helpers for the tests that call one module directly, on a fake disk.
import io
import ./pacing { Budget }
import ./recovery { recover }
import ./snapshot { Settings }
import ./store { Store }
import ./table_id { TableId }

pub const some_id = TableId { value: 7 }

// A power failure closes it, so call this again after one.
pub fn open_folder() -> io.Folder { io.Folder.open_or_create("d") }

pub fn settings_of(budget_bytes: Int, section_rows: Int = 1) -> Settings {
  Settings { id: some_id, budget: Budget { bytes: budget_bytes }, section_rows }
}

pub fn create_table(budget_bytes: Int, section_rows: Int) {
  folder = open_folder()
  store.create(store.check_empty(folder), settings_of(budget_bytes, section_rows))
}

pub fn new_store(folder: io.Folder, budget_bytes: Int, section_rows: Int) -> Store {
  create_table(budget_bytes, section_rows)
  store.open(folder, recover(folder))
}
