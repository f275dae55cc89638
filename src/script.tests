const every_action = """
  computers 4
  0 loss 10%
  0 delay 5
  100 post pc1 Ann  beats Bo | 3-1 # of 5
  150 split pc1 pc2 | pc4
  160 crash pc3
  170 restart pc3
  180 lose-token
  90 heal
  """

test "every action is read, and is written back the same" {
  script = parse(every_action)
  expect script.computers == 4 and script.cues.size == 8
  expect script.cues[2] == Cue { at: 100, action: :post(1, "Ann  beats Bo | 3-1 # of 5") }
  expect script.cues[3].action == :split([[1, 2], [4]])
  expect script.text() == every_action + "\n"
}

test "comments, blank lines and extra whitespace are skipped" {
  script = parse("# A quiet night\r\n\n computers\t2 \r\n  # Later\n 5   post \t pc2  héllo \n")
  expect script == Script { computers: 2, cues: [Cue { at: 5, action: :post(2, "héllo") }] }
}

fn problem_with(cue: Str) -> Problem? {
  _ = parse("computers 3\n{cue}") catch e {
    expect e.number == 2
    return e.problem
  }

  none
}

test problem_with {
  "4294967295 heal"       => none
  "4294967296 heal"       => :bad_time
  "-1 heal"               => :bad_time
  "computers 4"           => :bad_time
  "5"                     => :bad_action
  "5 dance"               => :bad_action
  "5 crash"               => :bad_computer
  "5 crash pc0"           => :bad_computer
  "5 restart pc4"         => :bad_computer
  "5 crash pc1 pc2"       => :bad_computer
  "5 post pc1"            => :no_text
  "5 split"               => :bad_split
  "5 split pc1 |"         => :bad_split
  "5 split pc1 | pc2 pc1" => :bad_split
  "5 loss 100"            => none
  "5 loss 101"            => :bad_loss
  "5 delay 0"             => :bad_delay
  "5 delay 5000"          => none
  "5 delay 5001"          => :bad_delay
  "5 delay long"          => :bad_delay
  "5 loss some"           => :bad_loss
  "5 heal pc1"            => :extra_words
  "5 lose-token now"      => :extra_words
}

test "a script has to begin with its computers" {
  text = each("", "computers", "computers 0", "computers many", "rooms 3", "5 heal")
  expect parse(text) fails BadLine { problem: :no_header, .. }
}

test "a room has from 1 to 200 computers" {
  expect parse("computers 1").computers == 1 and parse("computers 200").computers == 200
  count = each("201", "4294967295", "4294967296", "99999999999999999999")
  expect parse("computers {count}") fails BadLine { number: 1, problem: :too_many }
}
