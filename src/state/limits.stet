// How many messages there may be.
part of state

const max_messages = 10_000
const max_section_size = 1_000  // This bounds the reply to LIST, which anyone may ask for.

// A message that's only staged has its place already.
spec fn State.has_room_for(self, key: MessageKey) -> Bool {
  @messages.row(key) is not none
    or @pending.row(key) is not none
    or (@messages.size() + @pending.all().keys().count(other => @messages.row(other) is none)
        < max_messages
      and @messages.count_under(key.0)
          + @pending.all().under(key.0).keys().count(other => @messages.row(other) is none)
        < max_section_size)
}

// A message counts once, whichever editions it has. That takes a pass over the pending ones, so
// it's only worked out if the two tables' sizes together reach a limit.
fn State.check_room(self, key: MessageKey) {
  if @exists(key) { return }

  total = @messages.size()
  if total + @pending.size() >= max_messages
      and total + @count_unpublished(@pending.all().keys()) >= max_messages {
    fail refuse(:full, "there may be at most {max_messages} messages")
  }

  section = key.0
  size = @section_size(section)
  if size + @pending.count_under(section) >= max_section_size
      and size + @count_unpublished(@pending.all().under(section).keys()) >= max_section_size {
    fail refuse(:full, "a section may have at most {max_section_size} messages")
  }
}

fn State.count_unpublished(self, keys: [MessageKey]) -> Int {
  keys.count(key => not @messages.has(key))
}
