const start = Moment.from_seconds(1_800_000_000)

// Bo is the required reviewer, and says nothing. Each absence is in hours from the start.
fn verdict_after(time: Duration, cost: Cost, absent: Str, hours: [(Int, Int)]) -> Basis? {
  away = hours.map(((from, until)) => Absence {
    engineer: absent,
    from: start + 1h * from,
    until: start + 1h * until,
  })

  Round { cost, quiet_from: start, reviewers: ["bo"] }.verdict(away, start + time)
}

test "silence approves only an easy proposal, and only after 72 hours" {
  expect verdict_after(each(-1h, 0h, 72h - 1ms), :easy, "bo", []) is none
  expect verdict_after(72h, :easy, "bo", []) == some(:silence)
  expect verdict_after(each(72h, 100_000h), :hard, "bo", []) is none
}

test "absences that cover the quiet period between them count as away throughout" {
  expect verdict_after(1000h, :easy, "bo", [(0, 72)]) is none
  expect verdict_after(1000h, :easy, "bo", [(48, 72), (-5, 24), (24, 48)]) is none
  expect verdict_after(1000h, :easy, "bo", [(0, 50), (10, 20), (0, 1), (40, 9000)]) is none
}

test "silence counts if 24 hours are left by a reviewer's own absences" {
  hours = each((24, 72), (0, 48), (12, 60), (-9, 0), (72, 99))
  expect verdict_after(72h, :easy, "bo", [hours, hours]) == some(:silence)
  expect verdict_after(72h, :easy, "bo", [(54, 72), (0, 30)]) == some(:silence)
  expect verdict_after(72h, :easy, "cy", [(0, 72)]) == some(:silence)
}

test "a shorter gap in a reviewer's absences doesn't let silence count" {
  expect verdict_after(1000h, :easy, "bo", [each((1, 72), (0, 71), (23, 72), (-9, 49))]) is none
  expect verdict_after(1000h, :easy, "bo", [(0, 30), (each(31, 53), 72)]) is none
}
