// The stored messages.
import server/saved_state
import server/store
import ./message { Message }
import ./names { Name }

const max_messages = 10_000

// A section, and a message's name in it. A section exists for as long as it has a message.
pub type MessageKey = (Name, Name)

pub type State { messages: store.Table<MessageKey, Message> = store.Table(max_rows: max_messages) }

pub State is store.Tables

pub const database = saved_state.Database<State>.new()

pub State is saved_state.Stored {
  fn rules(_before: State, _after: State, edit _tx: saved_state.Tx) {}
}

// Returns each section and how many messages it has, in alphabetical order.
pub fn State.sections(self) -> Map<Name, Int> {
  var sections = Map<Name, Int>()
  for (section, _) in @messages.all().keys() { sections.increment(section) }

  sections
}

pub fn State.section_size(self, section: Name) -> Int { @messages.count_under(section) }
