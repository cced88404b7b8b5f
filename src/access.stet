// Who may sign in, and which commands they may run. Anyone who is signed in may read.
import net
import server/auth_throttle
import server/config
import ./commands { Command }
import ./names { Name }
import ./refusal { Refusal }

pub type Roster { tokens: config.Tokens, coordinators: List<Text> }

// Only `Roster.sign_in` makes one.
pub type Member { pub readonly name: Name, pub readonly is_coordinator: Bool }

pub fn Roster.from_settings() -> Roster {
  tokens = config.tokens_from_env("TOKENS")
  if tokens.names().any(name => Name.of(name) is none) {
    fail config.invalid("TOKENS", "a name has to be 1 to 64 letters, digits, '-', '_' or '.'")
  }

  coordinators = config.list("COORDINATORS")
  if coordinators.is_empty() or not coordinators.all(name => tokens.has(name)) {
    fail config.invalid("COORDINATORS", "it has to list one or more of the names in TOKENS")
  }

  Roster { tokens, coordinators }
}

pub fn Roster.sign_in(self, socket: net.Conn, token: Str) -> Member {
  // A client becomes the owner of the token that it sent, and a coordinator only if they're listed.
  claim before auth_throttle.verify_token_text(_, sent, tokens) {
    sent == token and identical(tokens, @tokens)
  }

  claim if succeeds {
    last auth_throttle.verify_token_text returned :valid(owner)
      and result.name == owner
      and result.is_coordinator == @coordinators.has(owner)
  }

  match auth_throttle.verify_token_text(socket, token, @tokens) {
    :valid(name) => Member {
      name: Name.of(name) else panic("the names were checked at startup"),
      is_coordinator: @coordinators.has(name),
    }
    :invalid => fail Refusal.unauthorized
    :try_later => fail Refusal.try_again
  }
}

pub fn Member.may_run(self, command: Command) -> Bool {
  match command {
    :define(..) | :retract_ahead(_) | :retract_known(_) | :redate(..) => @is_coordinator
    :record(crossing) => crossing.survey.walker == @name
  }
}
