import codec
import sha256

pub fn numerals(dial: Dial) -> Text {
  List.filled_by(12, hour => roman.written(dial.puzzle.face.numeral(hour))).join(" ")
}

// Whether the solution can be drawn a crack at a time, and gains something by splitting.
pub fn can_be_played(ticket: Ticket) -> Bool {
  var dial = deal(ticket)
  for crack in copy dial.solution {
    if dial.is_solved() or dial.redraw(dial.cracks + [crack]) is not none { return false }
  }

  has_gained = dial.target() * dial.puzzle.shard_count > dial.puzzle.face.total()
  dial.is_solved() and dial.cracks_left() == 0 and has_gained
}

test "a dial's solution can be drawn a crack at a time, and gains by splitting" (ticket: Ticket) {
  set_time_limit(120s)
  expect can_be_played(ticket)
}

test "dials have different numerals" {
  set_time_limit(120s)
  level = each(Level.pocket, Level.mantel, Level.station, Level.tower)
  faces = List.filled_by(20, i => numerals(deal(Ticket { level, serial: i + 1 })))
  expect Set.of(faces).size == 20
}

test "a ticket's code reads back" (ticket: Ticket) { expect read_ticket(ticket.code()) == ticket }

test "other codes are refused" {
  expect read_ticket(each("", "mantel", "mantel-", "mantel-0", "mantel-10000", "sun-4", "-4"))
    is none
}

// All that a link stands for: the numerals from twelve o'clock, the goal and the answer.
fn portrait(code: Str) -> Text {
  dial = deal(read_ticket(code) else panic("{code} names a dial"))
  answer = dial.solution.map(crack => "{crack.from}-{crack.to}").join(" ")
  "{numerals(dial)}, {dial.puzzle.shard_count} of {dial.target()}, {answer}"
}

// People have shared these links, so if a change fails the next two tests, mend the change.
test portrait {
  "pocket-1"     => "IX V VI I XII II XIII XIV IV XV III X, 3 of 32, 600-2850 1200-2226"
  "mantel-1204"  => "I IX XIX VI XVII IV II XI XV III VII XX, 4 of 29, 434-2100 900-3000"
  "station-9999" => "XX XIX V VI VII XIV XI IX VIII XII I X, 6 of 21, 1800-3000 474-2266 150-1200"
  "tower-1"      => "XL XXV XI LIII LII LIV VI XVI XLI III XXII XVII, 6 of 57, 1200-2100 300-3300 1630-2700 766-3000"
  "tower-1204"   => "V XXX XVI XI XV XXI XIV II XX VIII XIX XVII, 7 of 26, 2400-2866 1500-3174 900-3530 490-1926"
  "tower-9999"   => "II L XXII X XLII LI XLI XVI XXV XII XIX XX, 6 of 52, 900-1898 1500-3174 0-600 2100-2890"
}

// slow/every_link.sh does this for all of them.
test "a hundred links of each level open the dials that they always have" {
  set_time_limit(120s)
  expect Level.all.map(level => fingerprint(level, 1, 101))
    == ["26f49a75132d9a55", "2ebce09e375947cb", "fcce84ce708f21e4", "f7a26c67236f16d7"]
}

// A digest of a level's dials, from number `first` on, in steps of `step`.
pub fn fingerprint(level: Level, first: Serial, step: Int) -> Text {
  var digest = sha256.Sha256()
  for serial in first..=last_serial by step { digest.add(portrait("{level.name}-{serial}") + "\n") }

  codec.hex(digest.digest()[..8])
}
