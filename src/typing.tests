// Types lines into a game and picks words out of its replies, for the tests of several modules.
import ./session { Session }

pub const not_caught = "The mate didn't catch that. Type help for the commands."

// Returns the reply as one line, so that a test needn't know where it wraps.
pub fn say(edit session: Session, line: Str) -> Text { one_line(session.reply(line).text()) }

// Types each line, and returns the reply to the last.
pub fn say_all(edit session: Session, lines: [Str]) -> Text {
  var reply = ""
  for line in lines { reply = say(edit session, line) }
  reply
}

// The same, for a game that isn't needed afterward.
pub fn last_reply(take session: Session, lines: [Str]) -> Text { say_all(edit session, lines) }

pub fn hard_game(seed: Int, lines: [Str] = []) -> Session {
  var session = Session.new(seed, is_hard: true)
  _ = say_all(edit session, lines)
  session
}

pub fn one_line(text: Str) -> Text { text.words().list().join(" ") }

pub fn between(text: Str, start: Str, end: Str) -> Text? {
  (_, rest) = text.cut_text(start)
  (found, after) = (try rest).cut_text(end)
  _ = try after
  found
}

// The text between two others, which have to be there.
pub fn quoted(text: Str, start: Str, end: Str) -> Text {
  between(text, start, end) else panic("no '{start}...{end}' in: {text}")
}
