// What one connection has chosen so far, and the replies to its requests.
import net
import server/config
import ./arguments
import ./editing { Editor }
import ./languages { Language }
import ./listings
import ./names { Name }
import ./preferences { Preferences }
import ./protocol { EditorCommand, ok, parse_name, ReaderCommand, Request }
import ./refusal { refuse }
import ./state { database }
import ./values

// What the operator supplied at startup.
pub data Desk { offered: List<Language>, editors: config.Tokens }

pub type Session {
  desk: read Desk,
  ranking: List<Language>,  // The languages that this reader accepts, best first.
  isolates_values: Bool = false,
  section: Name? = none,
  editor: Editor? = none,
}

pub fn Session.new(desk: Desk) -> Session { Session { desk, ranking: desk.offered } }

pub fn Session.is_editing(self) -> Bool { @editor is not none }

pub fn Session.respond(edit self, request: Request, socket: net.Conn) -> Text {
  // Only an ISOLATE that's accepted turns the marks on or off.
  claim @isolates_values
    == if request.command is :reading(:isolate) and succeeds {
      request.arguments == "on"
    } else {
      old @isolates_values
    }

  match request.command {
    :reading(command) => @respond_to_reader(command, request, socket)
    :editing(command) => @respond_to_editor(command, request)
  }
}

fn Session.respond_to_reader(
  edit self,
  command: ReaderCommand,
  request: Request,
  socket: net.Conn,
) -> Text {
  match command {
    :languages => ok(texts: @desk.offered.map(language => language.summary()))
    :prefer => @prefer(request.arguments)
    :isolate => @set_isolation(request.arguments)
    :sections => ok(texts: database.state().sections().map((name, count) => "{name} {count}"))
    :section => @select_section(request.arguments)
    :list => ok(texts: listings.message_lines(database.state(), selected(@section)))
    :message => @give_message(request.arguments)
    :start_editing => {
      editor = editing.sign_in(socket, request.arguments, @desk.editors)
      @editor = editor
      ok(editor.name)
    }
    :quit => ok()
  }
}

fn Session.respond_to_editor(edit self, command: EditorCommand, request: Request) -> Text {
  edit editor = @editor else fail refuse(:mode, "send EDIT first")
  if request.command.has_body() { editor.discard_draft() }
  match command {
    :status => editing.status(@desk.offered, selected(@section), :live)
    :show => editing.show(@desk.offered, selected(@section), :live, request)
    :source => editor.draft_original(@desk.offered, selected(@section), request)
    :translate => editor.draft_translation(@desk.offered, selected(@section), request)
    :preview => editor.preview()
    :publish => editor.save_draft(:live)
    :stage => editor.save_draft(:pending)
    :pending => editing.pending(@desk.offered, selected(@section), request)
    :carry => editor.carry(@desk.offered, selected(@section), request)
    :release => editor.release(@desk.offered, selected(@section), request)
    :discard => editor.discard_edition(selected(@section), request)
    :outdate => editor.mark_outdated(@desk.offered, selected(@section), request)
    :remove => editor.remove(selected(@section), request)
    :done => {
      @editor = none
      ok()
    }
  }
}

fn selected(section: Name?) -> Name { section else fail refuse(:mode, "send SECTION first") }

fn Session.prefer(edit self, list: Str) -> Text {
  // A portal may serve many readers on one connection, so nothing of the last one's ranking is
  // left, even if this list is refused.
  claim match Preferences.parse(list) {
    some(stated) => @ranking == stated.rank(@desk.offered)
    none => @ranking == @desk.offered
  }

  @ranking = @desk.offered
  preferences =
    Preferences.parse(list) else fail refuse(:bad, "write a list such as ta-IN, hi;q=0.8, *;q=0")
  @ranking = preferences.rank(@desk.offered)
  if @ranking.is_empty() { fail refuse(:bad, "that refuses every language") }

  ok(@ranking.map(language => "{language.tag}").join(" "))
}

fn Session.set_isolation(edit self, word: Str) -> Text {
  @isolates_values = match word {
    "on" => true
    "off" => false
    else => fail refuse(:bad, "write ISOLATE on or ISOLATE off")
  }

  ok(word)
}

// An editor may select a section that has no messages yet.
fn Session.select_section(edit self, word: Str) -> Text {
  // If this fails, the requests that were sent after it mustn't go to the previous section.
  @section = none

  section = parse_name(word)
  if database.state().section_size(section) == 0 and not @is_editing() {
    fail refuse(:missing, "there's no section {section}")
  }

  @section = section
  ok(section)
}

fn Session.give_message(self, line: Str) -> Text {
  (name, rest) = line.cut(' ')
  database.state().read_live_edition((selected(@section), parse_name(name)), edition => {
    given = values.bind(edition.placeholders, arguments.parse(rest else ""))
    reply = edition.reply(@ranking, given, @isolates_values)
      else fail refuse(:unavailable, "{name} isn't ready in any language that you accept")
    ok(reply.tag, [reply.text])
  })
}
