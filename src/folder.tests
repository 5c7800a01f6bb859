import file_details
import system { FakeDisk }
import ./diary { Diary, Logged, Who, date }

with Fs, Disk, FileInfo, FileControl = FakeDisk.new()

// P0 has gone on without ever rehearsing, in S0 and in S1. Those are parts and entries 0 and 1.
fn write_park() {
  parts = [0, 1].map(show => Who { person: 0, show, role: 0 })
  log = parts.map(who => Logged { day: -1, who, is_rehearsal: false })
  io.make_folders("park")
  for (name, text) in Diary { lapse_days: 3, log }.files(parts) { io.save("park/{name}", text) }
}

// Returns the new lapses and uncleared performances, and saves the memory as an update does.
fn news(day: Int, show: Str?) -> (List<Size>, List<Text>) {
  books = read("park", date(day), show: show)
  save("park", books)
  (books.new_lapses, books.went_on_uncleared)
}

test "the other shows' news waits for a report that takes them in" {
  write_park()
  expect news(0, "S0") == ([0], ["0"])
  expect news(1, "S0") == ([], [])
  expect news(2, if each(false, true) { "S1" } else { none }) == ([1], ["1"])
  expect news(3, none) == ([], [])
}

test "one show's report doesn't make news again of what was told about another" {
  write_park()
  expect news(0, none) == ([0, 1], ["0", "1"])
  expect news(0, "S0") == ([0], ["0"])
  expect news(1, "S0") == ([], [])
  expect news(2, none) == ([], [])
}

// Reads all that an update does.
fn read_everything() {
  period = Period { first: date(0).day_number(), last: date(0).day_number() }
  _ = read_timetable("park", read("park", date(0)), period)
}

test "no file that's there but can't be read is taken to be empty" {
  write_park()
  io.save("park/schedule.csv", "date,start,end,show,role,performer")
  read_everything()

  name = each(io.list_names("park") + ["away.csv", "rehearsals.csv", "memory.json"])
  io.remove("park/{name}")
  if each(false, true) {
    io.make_folders("park/{name}")
  } else {
    file_details.make_symlink("gone", "park/{name}")
  }

  expect read_everything() fails io.Error { .. }
}

test "a memory opens just if it has both its entries and its notes, as every saved one does" {
  write_park()
  (entries, notes) = (each("", "null", `{}`), each("", "null", `{}`))
  var fields: List<Text> = [`"reported":[]`]
  if entries != "" { fields.push(`"entries":` + entries) }
  if notes != "" { fields.push(`"notes":` + notes) }
  io.save("park/memory.json", `{` + fields.join(",") + `}`)
  if entries == `{}` and notes == `{}` {
    _ = read("park", date(0))
  } else {
    expect read("park", date(0)) fails DamagedMemory { .. }
  }
}
