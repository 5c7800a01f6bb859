import ./worlds { World, world }

// One and Two share B, and Two and Three share C. E has lapsed, and F is away.
const parts: List<Text> = [
  "A,One,X,9", "B,One,Y,9", "B,Two,X,9", "C,Two,Y,9", "C,Three,X,9", "A,One,Y,9", "E,One,Y,-1",
  "F,One,Y,9",
]

// The shows that are on stage at eleven.
fn on_stage(showings: [Text]) -> List<Text> {
  park = world(parts, showings, "F,1970-01-01,", hour: 11)
  block = park.blocks[0]
  block.showings
    .filter(it => block.seats[it.first_seat].is_on_stage)
    .map(it => park.company.shows[it.show].name)
}

fn one(start: Int, second: Str = "B") -> List<Text> {
  ["0,{start}:00,12:00,One,X,A", "0,{start}:00,12:00,One,Y,{second}"]
}

fn two(start: Int) -> List<Text> { ["0,{start}:00,12:00,Two,X,B", "0,{start}:00,12:00,Two,Y,C"] }

test "a show is on stage once it has begun, with a different, cleared person there for each role" {
  expect on_stage(one(10)) == ["One"]
  expect on_stage(one(11)).is_empty()
  expect on_stage(one(10, each("", "A", "E", "F"))).is_empty()
}

test "of two shows that name one person, the earlier is on stage, or else the first in roles.csv" {
  expect on_stage(one(10) + two(9)) == ["Two"]
  expect on_stage(two(10) + one(10)) == ["One"]
}

test "a show that isn't on stage keeps no other from being" {
  expect on_stage(one(8) + two(9) + ["0,10:00,12:00,Three,X,C"]) == ["One", "Three"]
}
