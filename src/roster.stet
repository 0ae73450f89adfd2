// The agents who work here, and the tokens that their terminals present.
import codec
import sha256
import server/store
import ./names { Languages, Name }
import ./rejection { Rejection }

const max_agents = 2_000

pub type TokenHash = [u8; 32]

data Agent { languages: Languages, token_hash: TokenHash }

pub type Roster { agents: store.Table<Name, Agent> = store.Table(max_rows: max_agents) }
pub Roster is store.Tables

pub fn Roster.new() -> Roster { Roster {} }

pub fn hash_of(token: Str) -> TokenHash { sha256.sha256(token) }

fn new_token() -> Text { codec.hex(Random.bytes(16)) }

// Returns the token for the agent's terminal. Only its hash is kept.
pub fn Roster.enroll(edit self, name: Name, languages: Languages) -> Text {
  if @agents.has(name) { fail Rejection.exists }
  if @agents.size() >= max_agents { fail Rejection.roster_full }

  token = new_token()
  @agents.insert(name, Agent { languages, token_hash: hash_of(token) })
  token
}

pub fn Roster.accepts(self, name: Name, token_hash: TokenHash) -> Bool {
  @agents.get(name) is some(agent) and agent.token_hash == token_hash
}

// Returns a new token, and ends the old one.
pub fn Roster.replace_token(edit self, name: Name) -> Text {
  edit agent = @agents.get_to_edit(name) else fail Rejection.missing
  token = new_token()
  agent.token_hash = hash_of(token)
  token
}

pub fn Roster.set_languages(edit self, name: Name, languages: Languages) {
  edit agent = @agents.get_to_edit(name) else fail Rejection.missing
  agent.languages = languages
}

pub fn Roster.remove(edit self, name: Name) {
  if not @agents.has(name) { fail Rejection.missing }
  @agents.remove(name)
}

pub fn Roster.has(self, name: Name) -> Bool { @agents.has(name) }

pub fn Roster.names(self) -> List<Name> { @agents.all().keys() }

pub spec fn Roster.has_languages(self, name: Name, languages: Languages) -> Bool {
  @agents.row(name) is some(agent) and agent.languages == languages
}

pub fn Roster.languages_of(self, name: Name) -> Languages {
  claim @has_languages(name, result)

  (@agents.get(name) else panic("the agent is on the roster")).languages
}
