// Editing mode. Its commands are methods of Editor, and only `sign_in` makes one.
import net
import server/auth_throttle
import server/config
import ./refusal { refuse }

pub type Editor { pub readonly name: Text }

pub fn sign_in(socket: net.Conn, token: Str, editors: config.Tokens) -> Editor {
  match auth_throttle.verify_token_text(socket, token, editors) {
    :valid(name) => Editor { name }
    :invalid => fail refuse(:denied, "that isn't an editor's token")
    :try_later => fail refuse(:denied, "there have been too many wrong tokens, so try later")
  }
}
