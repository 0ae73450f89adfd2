// Parses a line into a request. README.md lists the commands.
import ./names { Language, Languages, Name }
import ./rejection { Rejection }
import ./shift { Work }

// A connection's first line.
pub type Greeting = leader(token: Text) | agent(name: Name, token: Text)

pub type TerminalCommand = sign_in | sign_out | report(Work) | status | times

pub type LeaderRequest = query(Query) | command(LeaderCommand)

pub type Query = agents | times(Name)

pub type LeaderCommand =
  | enroll(name: Name, languages: Languages)
  | set_languages(name: Name, languages: Languages)
  | replace_token(name: Name)
  | remove(name: Name)

pub fn parse_greeting(line: [u8]) -> Greeting {
  match words_of(line)[..] {
    ["LEADER", token] => :leader(token)
    ["AGENT", name, token] => :agent(parse_name(name), token)
    else => fail Rejection.unknown
  }
}

pub fn parse_terminal_command(line: [u8]) -> TerminalCommand {
  match words_of(line)[..] {
    ["SIGNIN"] => :sign_in
    ["SIGNOUT"] => :sign_out
    ["STATE", work] => :report(Work.from_name(work) else fail Rejection.args)
    ["STATUS"] => :status
    ["TIMES"] => :times
    ["SIGNIN" | "SIGNOUT" | "STATE" | "STATUS" | "TIMES", ..] => fail Rejection.args
    else => fail Rejection.unknown
  }
}

pub fn parse_leader_request(line: [u8]) -> LeaderRequest {
  match words_of(line)[..] {
    ["ENROLL", name, languages] => :command(:enroll(parse_name(name), parse_languages(languages)))
    ["SPEAKS", name, languages] =>
      :command(:set_languages(parse_name(name), parse_languages(languages)))
    ["TOKEN", name] => :command(:replace_token(parse_name(name)))
    ["REMOVE", name] => :command(:remove(parse_name(name)))
    ["AGENTS"] => :query(:agents)
    ["TIMES", name] => :query(:times(parse_name(name)))
    [word, ..] if is_leader_word(word) => fail Rejection.args
    else => fail Rejection.unknown
  }
}

fn is_leader_word(word: Str) -> Bool {
  word is "ENROLL" | "SPEAKS" | "TOKEN" | "REMOVE" | "AGENTS" | "TIMES"
}

fn words_of(line: [u8]) -> List<Str> { (line.utf8() else fail Rejection.unknown).words().list() }

fn parse_name(word: Str) -> Name { Name.of(word) else fail Rejection.bad_name }

fn parse_language(word: Str) -> Language { Language.of(word) else fail Rejection.bad_name }

fn parse_languages(word: Str) -> Languages {
  var languages = List<Language>()
  for part in word.split(',') {
    language = parse_language(part)
    if languages.has(language) { fail Rejection.bad_languages }
    languages.push(language)
  }

  Languages.of(languages) else fail Rejection.bad_languages
}
