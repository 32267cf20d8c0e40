// What a change to a series' day or time does to that week.
import server/scenarios { CommandResult, Peers, write_file }
import ../main { with_services }
import ../samples { friday }
import ../services { Services }
import ./series { gnat, moth, owl, pause }
import ./stage { afresh, once, once_at, wait_until, with_gnat, with_moth, with_owl }

with scenarios
with Peers = Services {}

fn sunday(week: Int) -> Moment { friday(week) + 48h }

test "a change to a day that has gone by this week releases nothing until that day comes again" {
  with_owl(6, () => {
    (has_break, next_monday) = each((false, "FFPP"), (true, "FPP"))
    if has_break { owl.set("breaks", [pause("2027-03-03", "2027-03-31")]) }
    expect once_at(friday(0) - 25h) == CommandResult {}

    owl.set("day", "monday")
    expect once() == CommandResult {} and owl.letters() == "FPP"
    expect once_at(friday(0) + 72h - 1m) == CommandResult {} and owl.letters() == "FPP"
    expect once_at(friday(0) + 72h).exit_code == 0 and owl.letters() == next_monday
  })
}

test "a change to an earlier time on the release day still releases that day" {
  with_owl(6, () => {
    expect once_at(friday(0) - 6h) == CommandResult {}
    owl.set("at", each("09:00", "00:00"))

    // Episode 2 is promised until 18:00.
    expect once().exit_code == 0 and owl.letters() == "FPPP"
  })
}

test "a series whose day is corrected before its launch is launched that week" {
  with_gnat("monday", () => {
    gnat.upload(1)
    expect once_at(friday(0) - 48h) == CommandResult {}
    gnat.set("day", "friday")
    expect once_at(friday(0) - 1m) == CommandResult {}
    expect once_at(friday(0)).exit_code == 0 and gnat.letters() == "P"
  })
}

test "a week whose release a break cancelled has one on a later day" {
  with_moth(() => {
    moth.set("breaks", [pause("2027-03-05", "2027-03-05")])
    expect once_at(friday(0) + 1h).exit_code == 0
    moth.set("day", "sunday")
    expect once_at(sunday(0) - 1m).exit_code == 0 and moth.letters() == "FPPP"
    expect once_at(sunday(0)).exit_code == 0 and moth.letters() == "FFPPP"
    expect Peers.announced() == ["moth 2"]
  })
}

test "a new day has a release unless a visit had seen its time go by before the change" {
  with_gnat("monday", () => {
    gnat.upload(1)
    (last_visit, back, letters) = each((-48h, 50h, "P"), (-1m, 1m, "P"), (0m, 1m, ""), (3h, 3h, ""))
    expect once_at(friday(0) + last_visit) == CommandResult {}
    gnat.set("day", "friday")
    expect once_at(friday(0) + back + 1s).exit_code == 0 and gnat.letters() == letters
  })
}

test "a new day that's in a break, or before the start, has no release" {
  with_gnat("monday", () => {
    gnat.upload(1)
    day = each("thursday", "friday")
    gnat.set("day", day)
    if day == "friday" { gnat.set("breaks", [pause("2027-03-05", "2027-03-05")]) }
    for since in [-48h, 0h, 48h] { expect once_at(friday(0) + since) == CommandResult {} }
    expect once_at(friday(1)).exit_code == 0 and gnat.letters() == "P"
  })
}

test "a cancelled release isn't made if its break is deleted later that day" {
  with_moth(() => {
    moth.set("breaks", [pause("2027-03-05", "2027-03-05")])
    expect once_at(friday(0)).exit_code == 0
    moth.unset("breaks")
    expect once_at(friday(0) + 1m) == CommandResult {} and moth.letters() == "FPPP"
  })
}

test "a week that the staff released before the keeper met the series has none on a later day" {
  with_services(() => {
    is_made = each(true, false)
    moth.add("FPP")
    moth.sell_by_hand(friday(if is_made { 0 } else { -1 }))
    moth.upload(5)
    expect once_at(friday(0) + 1h) == CommandResult {}
    moth.set("day", "sunday")
    expect once_at(sunday(0)).exit_code == 0
    expect moth.letters() == if is_made { "FPPP" } else { "FFPPP" }
  })
}

test "a ledger without `used_week` still says whether this week has had its release" {
  with_moth(() => {
    is_made = each(true, false)
    if not is_made { moth.set("breaks", [pause("2027-03-05", "2027-03-05")]) }
    expect once_at(friday(0) + 1h).exit_code == 0
    saved = moth.ledger() else panic("the keeper has met moth")
    write_file(moth.ledger_path(), saved.cut_text(`,"used_week"`).0 + "\}")
    expect moth.ledger() != saved

    moth.set("day", "sunday")
    moth.unset("breaks")
    for moment in [sunday(0) - 1h, sunday(0)] { expect once_at(moment).exit_code == 0 }
    expect moth.letters() == "FFPPP"
  })
}

test "a week with no release doesn't have its ledger saved at every visit" {
  with_gnat("monday", () => {
    before = gnat.ledger()
    expect once_at(friday(0) - 72h + 14m) == CommandResult {} and gnat.ledger() == before
  })
}

test "a week whose release was made or given up has none on a later day" {
  with_moth(uploaded: 4, () => {
    fate = each("made", "late", "afresh")
    if fate == "made" { moth.upload(5) }
    wait_until(friday(0) + 25h)
    expect (if fate == "afresh" { afresh(moth) } else { once() }).exit_code == 0
    letters = moth.letters()

    for episode in 5..=6 { moth.upload(episode) }
    moth.set("day", "sunday")
    for moment in [sunday(0) - 1m, sunday(0), sunday(1) - 1m] {
      expect once_at(moment).exit_code == 0 and moth.letters() == letters
    }

    expect once_at(sunday(1)).exit_code == 0 and moth.letters().size == letters.size + 1
  })
}
