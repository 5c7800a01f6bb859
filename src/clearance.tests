const new_exit = Change { id: "exit", first_day: 20, note: "Leave stage left" }

fn performed(day: Day) -> Session { Session { day, activity: :performance, is_completed: true } }

fn rehearsed(day: Day, take ids: List<Text> = []) -> Session {
  Session { day, activity: :rehearsal(:named(ids)), is_completed: true }
}

test "clearance lasts through the last day of the limit" {
  clearance = replay(10, [], [rehearsed(1)])
  expect not clearance.is_cleared(0)
  expect clearance.is_cleared(1) and clearance.is_cleared(11)
  expect not clearance.is_cleared(12)
}

test "a performance in time renews, and a late one doesn't" {
  expect replay(10, [], [rehearsed(1), performed(11)]).is_cleared(21)

  late = replay(10, [], [rehearsed(1), performed(12), performed(13)])
  expect not late.is_cleared(13) and late.last_played == 13
}

test "what wasn't completed counts for nothing" {
  session = Session { ..each(performed(9), rehearsed(9, ["exit"])), is_completed: false }
  expect replay(10, [new_exit], [rehearsed(1), session]) == replay(10, [new_exit], [rehearsed(1)])
}

test "a missed change outlasts performances and other rehearsals" {
  sessions = [rehearsed(15), performed(20), rehearsed(21, ["song"])]
  expect replay(10, [new_exit], sessions).missed_changes(21) == [new_exit]
  expect not replay(10, [new_exit], sessions).is_cleared(21)
  expect replay(10, [new_exit], sessions + [rehearsed(22, ["exit"])]).is_cleared(22)
}

test "a change that's still to come has to be named to be learned" {
  full = Session { day: 19, activity: :rehearsal(:all_in_effect), is_completed: true }
  expect replay(10, [new_exit], [full]).is_cleared(19)
  expect not replay(10, [new_exit], [full]).is_cleared(20)
  expect replay(10, [new_exit], [rehearsed(19, ["exit"])]).is_cleared(20)
}

test "the longest limit and the furthest days don't overflow" {
  expect replay(Int.max_value(), [], [rehearsed(-719_528)]).is_cleared(2_932_896)
}

type SmallDay = Int where 0 <= it <= 12
type Kind = show | plain_rehearsal | change_rehearsal | full_rehearsal
data Drawn { day: SmallDay, kind: Kind, is_completed: Bool }

test "agrees with a calendar that's walked a day at a time" (drawn: List<Drawn>, from: SmallDay) {
  var days_left = -1, knows_change = false
  for today in 0..=16 {
    done = drawn.filter(it => it.is_completed and it.day == today).map(it => it.kind)
    if done.has(:change_rehearsal) or (done.has(:full_rehearsal) and from <= today) {
      knows_change = true
    }

    knows_staging = knows_change or today < from
    if done.any(kind => kind != :show) or (done.has(:show) and days_left >= 0 and knows_staging) {
      days_left = 3
    }

    sessions = drawn.filter(it => it.day <= today).map(it => Session {
      day: it.day,
      is_completed: it.is_completed,
      activity: match it.kind {
        :show => :performance
        :plain_rehearsal => :rehearsal(:named([]))
        :change_rehearsal => :rehearsal(:named(["exit"]))
        :full_rehearsal => :rehearsal(:all_in_effect)
      },
    })

    clearance = replay(3, [Change { ..new_exit, first_day: from }], sessions)
    expect clearance.is_cleared(today) == (days_left >= 0 and knows_staging)
    expect clearance.missed_changes(today).is_empty() == knows_staging
    if clearance.is_cleared(today) {
      last = clearance.last_day() else panic("a small day is in the calendar")
      expect clearance.is_cleared(last) and not clearance.is_cleared(last + 1)
    }

    days_left -= 1
  }
}
