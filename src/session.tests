const patience = Patience { quiet: 3s, crash: 5s, stale: 12s }

table signs_of(letter: u8) -> Signs {
  'o'  => Signs { is_there: true }
  's'  => Signs { is_there: true, has_changed: true }
  'h'  => Signs { is_there: true, is_held: true }
  'w'  => Signs { is_there: true, is_held: true, has_changed: true }
  '!'  => Signs { is_there: false, was_touched: true }
  else => Signs { is_there: false }
}

table letter_of(phase: Phase) -> u8 {
  :live     => 'o'
  :leftover => 'L'
  :cleared  => 'l'
  :closed   => 'C'
}

// Plays one look each second: o is there, s saved, h held, w held and being written, . missing,
// and ! missing though it came and went.
fn phases(looks: Str) -> Text {
  var now = Clock.monotonic(), letters = ""
  var session = Session.new(now)
  for letter in looks.bytes {
    look = Look { began: now, ended: now }
    letters.push_char(Char(letter_of(session.observe(signs_of(letter), look, patience))))
    now += 1s
  }

  letters
}

test "a session closes once its companion has stayed away" {
  expect phases("oo....") == "oooooC"
  expect phases("o...o...o") == "ooooooooo"
  expect phases("o..!...") == "ooooooC"
}

test "a companion that nothing touches becomes a leftover, until something does" {
  expect phases("oooooooooooooos") == "ooooooooooooLLo"
  expect phases("ooooooooooooo....") == "ooooooooooooLlllC"
  expect phases("ooooooooooooo.o") == "ooooooooooooLlo"
  expect phases("hhhhhhhhhhhhhhh") == "ooooooooooooooo"
}

test "a session is a leftover sooner if its program kept the files open and has let go" {
  expect phases("hhhhoooooo") == "ooooooooLL"
}

test "a program that only holds the files to save isn't taken to have crashed" {
  expect phases("ohoooooooo") == "oooooooooo"
  expect phases("wwwwwhoooooo") == "oooooooooooo"
  expect phases("hhhhsoooooo") == "ooooooooooo"
}

test "a program whose document someone else holds for a while isn't taken to have crashed" {
  expect phases("oooohhhhoooooo") == "oooooooooooooo"
  expect phases("oooohhhhohhhhoooooo") == "ooooooooooooooooooo"
}

test "a hold counts again after a save, or once the session is a leftover anyway" {
  expect phases("oooowhhhoooooo") == "ooooooooooooLL"
  expect phases("ooooooooooooohhhhoooooo") == "ooooooooooooLooooooooLL"
}

test "a slow look doesn't count as quiet time" {
  start = Clock.monotonic()
  var session = Session.new(start)
  missing = Signs { is_there: false }
  expect session.observe(missing, Look { began: start, ended: start + 4s }, patience) == :live
  expect session.observe(missing, Look { began: start + 5s, ended: start + 9s }, patience) == :live
}

fn evidence(phase: Phase, fits: [Text]) -> Evidence {
  Evidence { companion: "~$a", program: "Word", phase, fits }
}

test "how a document stands" {
  (live, leftover) = (evidence(:live, ["a"]), evidence(:leftover, ["a"]))
  doubt = evidence(each(:live, :leftover), ["a", "b"])
  expect judge([], true, true) == :free
  expect judge([], true, false) == :busy
  expect judge([], true, false, is_long_held: true) == :held
  expect judge([], false, false) == :moving
  expect judge([], false, true) == :missing
  expect judge([leftover], true, true) == :leftover(leftover)
  expect judge([evidence(:cleared, ["a"])], true, true) == :busy
  expect judge([leftover, doubt, live], false, true) == :open(live)
  expect judge([leftover, doubt], true, true) == :uncertain(doubt)
}
