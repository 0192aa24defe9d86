// The email that people have been sent in a scene.
import server/scenarios { Checkpoint, last_as_reply, wait }

// Returns the first line of each mail that they've been sent.
pub fn inbox(name: Str, since: Checkpoint) -> List<Text> {
  wait(10s)
  sent = since.outgoing_calls("MAIL {name}@example.com")
  List.filled_by(sent.size, i => Text(last_as_reply(sent[..i + 1]).body.lines()[0]))
}

pub fn chases(name: Str, since: Checkpoint) -> List<Text> {
  inbox(name, since).filter(text => text.contains("has yet to"))
}

pub fn warnings(name: Str, since: Checkpoint) -> List<Text> {
  inbox(name, since).filter(text => text.contains("finish by"))
}

pub fn warning(finish_by: Str, last_day: Str) -> Text {
  "You asked to finish by {finish_by} 2027, but your last day is now expected on {last_day} 2027. Your loan keeps its place."
}

// Returns the name and the first line for each mail that the usual cast has been sent.
pub fn all_mail(since: Checkpoint) -> List<(Text, Text)> {
  names: List<Text> = ["Ann", "Bo", "Cy", "Di", "Sam", "admin"]
  names.flat_map(name => inbox(name, since).map(text => (name, text)))
}

// Returns who has been sent that mail, once for each copy.
pub fn told(text: Str, since: Checkpoint) -> List<Text> {
  all_mail(since).filter(mail => mail.1 == text).map(mail => mail.0)
}

pub const found_text = "It has been found."
