// Places where README.md says that the protection stops. If one of these fails because a gap has
// been closed, take its warning out of README.md.
import server/scenarios
import ../main { with_server }
import ./season { Members, ann_alone_season, area_table, even_season, set_up_season, even_areas }
import ./steps { catch_body, define, log, log_late, new_diver, publish }
import ../model { SentTable }

with scenarios

// Bo can subtract his 10 kg, and get all of Ann's 47.5.
test "a diver who joins again counts as two" {
  with_server(() => {
    Members { officer, ann, divers } = set_up_season(even_season)
    for diver in divers {
      for area in ["B", "C", "D"] { _ = log(diver, "2026-03-10", area, 20) }
    }

    _ = log(ann, "2026-03-10", "A", 25)
    _ = log(new_diver(officer, "ann-again"), "2026-03-11", "A", 22.5)
    _ = log(divers[0], "2026-03-10", "A", 10)
    march = SentTable { ..area_table, from: "2026-03-01", to: "2026-03-31" }
    expect publish(officer, define(officer, march))[0] == "57.5 57.5"
  })
}

// They can subtract their 60 kg, and get Ann's 47.5.
test "two rivals can open a hidden cell by adding late catches to it" {
  with_server(() => {
    Members { officer, divers, .. } = set_up_season(ann_alone_season)
    expect publish(officer, define(officer, area_table))[0].starts_with("x ")
    for rival in divers[..2] {
      _ = log_late(rival, catch_body("2026-01-12", "A", 30, late: true))
    }

    expect publish(officer, define(officer, area_table))[0].starts_with("107.5 ")
  })
}

test "a catch with a mistyped past year is accepted, and misses its table" {
  with_server(() => {
    Members { officer, divers, .. } = set_up_season(even_season)
    _ = log(divers[0], "0026-01-10", "A", 5)
    expect publish(officer, define(officer, area_table)) == even_areas
  })
}
