// What the scenes share. A scene runs the real main on a simulated machine, whose folder `park` has
// a copy of example/ or a made-up park.
import server/scenarios { CommandResult, read_file, run_command, write_file }
import ../main

const example = embed "../../example/"

// The heading of a report's last section.
pub const outcome = "If that's done, and the shows go on as cast"

// Each of the `parts` is a line such as "Ana,Pirate Cove,Captain,2027-01-04". It ends with the day
// of a rehearsal, whose id in the log is the line's position, or with a blank for none. The other
// lists have rows of their files.
pub data Park {
  parts: List<Text>,
  showings: List<Text> = [],
  slots: List<Text>? = none,
  away: List<Text> = [],
  changes: List<Text> = [],
  log: List<Text> = [],
  lapse_days: Int = 30,
}

// The same park, but with a part such as "Ana,Pirate Cove,Captain" last rehearsed on another day.
pub fn Park.rehearsed(self, part: Str, date: Str) -> Park {
  Park { ..self, parts: @parts.map(it => if it.starts_with(part) { "{part},{date}" } else { it }) }
}

pub fn Park.write(self) {
  var roles = Set<Text>(), performers = List<Text>(), log = List<Text>()
  for id, line in @parts {
    [name, show, role, date] = line.split(',').list() else panic("a part has four cells")
    _ = roles.add("{show},{role},{@lapse_days}")
    performers.push("{name},{show},{role}")
    if date != "" {
      log.push("{id},{date},rehearsal,completed,{name},{show},{role},")
    }
  }

  write_rows("roles.csv", roles.keys().join("\n"))
  write_rows("performers.csv", performers.join("\n"))
  write_rows("log.csv", (log + @log).join("\n"))
  write_rows("changes.csv", @changes.join("\n"))
  write_rows("schedule.csv", @showings.join("\n"))
  write_rows("away.csv", @away.join("\n"))
  if @slots is some(rows) { write_rows("rehearsals.csv", rows.join("\n")) }
}

table header(file: Str) -> Str {
  "roles.csv"      => "show,role,lapse_days"
  "performers.csv" => "performer,show,role"
  "changes.csv"    => "id,date,show,role,note"
  "log.csv"        => "id,date,kind,status,performer,show,role,changes"
  "away.csv"       => "performer,from,to"
  else             => "date,start,end,show,role,performer"
}

// Leaves a file with just its header and these rows.
pub fn write_rows(file: Str, rows: Str = "") {
  write_file("park/{file}", "{header(file)}\n")
  if not rows.is_empty() { add_rows(file, rows) }
}

pub fn add_rows(file: Str, rows: Str) {
  before = read_file("park/{file}") else panic("the park has that file")
  write_file("park/{file}", "{before}{rows}\n")
}

pub fn with_park(park: Park, scene: fn()) {
  scenarios.run(main.main, autostart: false, () => {
    park.write()
    scene()
  })
}

pub fn with_example(scene: fn()) {
  scenarios.run(main.main, autostart: false, () => {
    for (name, contents) in example { write_file("park/{name}", contents) }
    scene()
  })
}

// Runs a command that has to succeed, and returns what it printed.
pub fn printed(command: Str, today: Str = "2027-01-07") -> Text {
  result = run_command("--today {today} {command}")
  expect result.exit_code == 0 and result.stderr == ""
  result.stdout
}

pub fn refused(exit_code: Int, message: Str) -> CommandResult {
  CommandResult { exit_code, stderr: "understudy: {message}\n" }
}

// Checks the whole of a park's first report.
pub fn expect_report(park: Park, expected: Str, options: Str = "", today: Str = "2027-01-09") {
  with_park(park, () => { expect printed("update park {options}", today) == expected })
}
