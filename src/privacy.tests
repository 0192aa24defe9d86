// main.stet's claims can't tell one export of a file from another, so an export beside one of the
// four address readers could call it, and show or save what it returns. Each of those has to claim
// that it reads no address, which the compiler checks through all that it calls.
const desk_source: [u8] = embed "desk.stet"
const handover_source: [u8] = embed "handover.stet"
const profile_source: [u8] = embed "profile.stet"

// Returns the names of the exports whose bodies don't begin with that claim.
fn possible_readers(source: [u8]) -> List<Text> {
  code = source.utf8_lossy()
    .lines()
    .map(line => Text(line.trim()))
    .filter(line => not line.starts_with("//"))
  var names = List<Text>()
  for at, line in code {
    if not line.words().list().has("export") { continue }
    body = code[at..].find_where(it => it.contains("\{")) else panic("an export has a body")
    if code[at + body].ends_with("\{")
        and code[at + body + 1] == "claim never uses private_rows.read_as" {
      continue
    }

    names.push(line.cut('(').0.cut_last(' ').1 else line)
  }

  names
}

// Before you add a name here, give its export a proof in privacy.stet.
test "beside an address reader, no other export can read an address" {
  expect possible_readers(desk_source) == ["mine"]
  expect possible_readers(handover_source) == ["mark_sent"]
  expect possible_readers(profile_source) == ["mine", "save"]
}

test "an export that copies the caller's address to the logbook would be noticed" {
  leak = """
    export mutation sign(user: User, edit db: State, edit tx: Tx, board_id: Text) \{
      logbook.record(edit db, edit tx, board_id, "signed it", mine(user, db)?.address else "")
    }
    """

  expect possible_readers(concat([profile_source, leak])) == ["mine", "save", "sign"]
}
