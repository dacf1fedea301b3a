// What one connection has chosen so far, and the replies to its requests.
import ./languages { Language }
import ./protocol { ok, Request }
import ./refusal { refuse }
import ./state { database }

pub type Session {
  offered: [Language],
  ranking: List<Language>,  // The ones that this reader accepts, best first.
}

pub fn Session.new(offered: [Language]) -> Session { Session { offered, ranking: copy offered } }

pub fn Session.respond(edit self, request: Request) -> Text {
  match request {
    :languages => ok(lines: @offered.map(language => language.summary()))
    :prefer(preferences) => {
      ranking = preferences.rank(@offered)
      if ranking.is_empty() { fail refuse(:bad, "that refuses every language") }
      @ranking = ranking
      ok(@ranking.map(language => "{language.tag}").join(" "))
    }
    :sections => ok(lines: database.state().sections().map((name, count) => "{name} {count}"))
    :quit => ok()
  }
}
