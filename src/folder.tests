import system { FakeDisk }
import ./diary { Diary, Logged, Who, date }

with Fs, Disk, FileInfo, FileControl = FakeDisk.new()

// P0 has gone on without ever rehearsing, in S0 and in S1. Those are parts and entries 0 and 1.
fn write_park() {
  parts = [0, 1].map(show => Who { person: 0, show, role: 0 })
  log = parts.map(who => Logged { day: -1, who, is_rehearsal: false })
  io.make_folders("park")
  for (name, text) in Diary { lapse_days: 3, log }.files(parts) { io.save("park/{name}", text) }
}

// Returns the new lapses and uncleared performances, and saves the memory as an update does.
fn news(day: Int, show: Str?) -> (List<Size>, List<Text>) {
  books = read("park", date(day), show: show)
  save("park", books)
  (books.new_lapses, books.went_on_uncleared)
}

test "the other shows' news waits for a report that takes them in" {
  write_park()
  expect news(0, "S0") == ([0], ["0"])
  expect news(1, "S0") == ([], [])
  expect news(2, if each(false, true) { "S1" } else { none }) == ([1], ["1"])
  expect news(3, none) == ([], [])
}

test "one show's report doesn't make news again of what was told about another" {
  write_park()
  expect news(0, none) == ([0, 1], ["0", "1"])
  expect news(0, "S0") == ([0], ["0"])
  expect news(1, "S0") == ([], [])
  expect news(2, none) == ([], [])
}
