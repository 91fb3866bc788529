import ./helpers { england }

const to_joe = Renaming { from: "Root", to: "Joe" }

test "a name is replaced wherever an event can have one, but only if it's the whole name" {
  text = each(
    "ball # 1 no_ball relief uncounted faced=#",
    "ball Starc 4 all_run run_out=# by=# next=#",
    "ball Starc 0 caught=# by=# nobody_in",
    "retire # out next=#",
    "retire # nobody_in",
    "check runs=4 striker=# batter=#:4 batter=Cook:0",
    "penalty 5",
  )
  (was, now) = each(("Root", "Joe"), ("Rooted", "Rooted"), ("root", "root"), ("Joe", "Joe"))
  expect to_joe.event(helpers.event(text.replace("#", was)))
    == helpers.event(text.replace("#", now))
}

test "a batter keeps the same place in the lineup, and can't take another's name" {
  expect to_joe.lineup(england.lineup) == ["Cook", "Joe", "Pope", "Stokes"]
  expect Renaming { from: "Rot", to: "Root" }.lineup(england.lineup) == england.lineup
  expect Renaming { from: "Pope", to: "Root" }.lineup(england.lineup) is none
}
