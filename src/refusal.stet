// Why a request was refused. The client gets "ERR", the code's name and the explanation.

pub table Code | closes_connection: Bool {
  // The client may be speaking another protocol, so its later lines mustn't run as commands.
  unknown      | true
  // The rest of the request hasn't been read.
  too_long     | true
  // The token was wrong.
  denied       | true
  // The command needs another one first, such as EDIT or SECTION, or the draft is for the other
  // edition.
  mode         | false
  // An argument is missing or malformed.
  bad          | false
  // There's no such section, message, pending edition, language or translation.
  missing      | false
  // The message isn't live in any language that the reader accepts.
  unavailable  | false
  // The template can't be parsed.
  syntax       | false
  // The template lacks a placeholder or a plural case, has one that it shouldn't, or could be
  // blank. For RELEASE, some language isn't ready.
  incomplete   | false
  // Someone else has changed what the draft or the request was based on.
  changed      | false
  // The change couldn't be saved, and nothing has changed.
  unsaved      | false
  // The disk failed partway, so the change may or may not have been saved.
  unsure       | false
  // The server has no room.
  full         | false
}

pub data Refusal { code: Code, explanation: Text }

// The explanation has to be one line, so quote only what has been checked.
pub fn refuse(code: Code, explanation: Str) -> Refusal { Refusal { code, explanation } }

pub fn Refusal.reply(self) -> Text { "ERR {@code.name} {@explanation}\n" }
