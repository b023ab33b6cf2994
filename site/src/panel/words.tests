import ../city/naming { corner }

fn visit(left: Int, take before: Outlook, take after: Outlook) -> Visit {
  Visit { dock: corner("Skylark & 1st"), tick: 0, left, before, after }
}

expect about_outlook(Outlook { shortages: 1, overflows: 2 }) == "1 shortage and 2 overflows"

expect about_visit(visit(9, Outlook { shortages: 14 }, Outlook { shortages: 5 }))
  == "Left 9 at Skylark & 1st, turning 14 shortages into 5 shortages."

expect about_visit(visit(-4, Outlook { overflows: 3 }, Outlook {}))
  == "Took 4 at Skylark & 1st, turning 3 overflows into no trouble."

expect about_visit(visit(0, Outlook {}, Outlook {}))
  == "Moved none at Skylark & 1st, which expects no trouble."

expect [-1117, -1, 0, 1, 155].map(more_or_fewer_people)
  == ["1,117 fewer people", "1 fewer person", "as many people", "1 more person", "155 more people"]
