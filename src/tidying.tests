import ./advice
import ./plans { Plan }
import ./worlds { world }

test "a rehearsal isn't due until the first show that needs it" {
  // Y is at risk from the start, but X has two people until day 3.
  park = world(
    ["C,Show,X,-1", "A,Show,X,9", "B,Show,X,2", "D,Show,Y,9"],
    ["0,10:00,11:00,Show,,", "3,10:00,11:00,Show,,"],
  )

  var casebook = Casebook(park.outlook())
  found = with_late_deadlines(edit casebook, park.outlook()
    .follow(Plan { rehearsals: [Rehearsal { part: 0, before: Place { block: 0, seat: 0 } }] }))

  expect advice.rehearsals(park.outlook(), found)
    == ["By 1970-01-04 10:00, C as X in Show: helps 1 show"]
}

test "a rehearsal that's in a plan twice is only kept once" {
  park = world(["A,Show,X,-1"], ["0,10:00,10:30,Show,,"])
  rehearsal = Rehearsal { part: 0, before: Place { block: 0, seat: 0 } }
  twice = park.outlook().follow(Plan { rehearsals: [rehearsal, rehearsal] })
  var casebook = Casebook(park.outlook())
  expect without_needless(edit casebook, twice).plan.rehearsals == [rehearsal]
}
