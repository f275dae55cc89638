import ./script { parse }

type FewComputers = u32 where 1 <= it <= 9

test "an invented script has the events asked for, and reads back the same" (
  computers: FewComputers,
  events: u8,
  faults: u8,
  seed: Int,
) {
  script = invent(computers, events, faults, seed)
  expect script.cues.count(cue => cue.action is :post(_, _)) == events
  expect parse(script.text()) == script
}

test "a long script has every kind of fault" {
  text = invent(5, 0, 60, 1).text()
  expect text.contains(each("lose-token", "loss", "split", "heal", "crash", "restart"))
}
