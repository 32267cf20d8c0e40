// Trouble at the storefront, and in the folder.
import server/scenarios {
  Behavior, CommandResult, Peers, power_loss, read_file, remove_file, run_command, set_disk_fault,
  set_peer, set_peer_behavior, write_file,
}
import ../samples { friday }
import ../services { Services }
import ./series { moth, owl }
import ./stage { end_of_stop, once, once_at, published, release, with_moth, with_owl }

with scenarios
with Peers = Services {}

test "an episode that has been free is freed again if the storefront charges for it" {
  with_owl(3, () => {
    owl.set_free(3, true)
    expect once() == CommandResult {}
    owl.set_free(1, false)
    owl.set_free(3, false)
    expect once().stderr.contains("episode 3 had gone back to paid") and owl.letters() == "FPF"
  })
}

test "a longer promise that the storefront once showed is kept, even after a power cut" {
  with_owl(4, () => {
    owl.set_period(2, 16)
    expect once() == CommandResult {}
    power_loss()
    owl.set_period(2, 14)
    expect once_at(friday(0) + 48h - 2s).exit_code == 0 and owl.letters() == "FPPP"
    expect once_at(friday(0) + 48h).exit_code == 0 and owl.letters() == "FFPP"
  })
}

test "a change that the storefront accepts but doesn't make is reported, and tried again" {
  with_owl(6, () => {
    Peers.ignores_writes = true
    run = once_at(friday(0))
    expect run.exit_code == 1
    expect run.stderr.contains("can't make episode 2 free: the storefront accepted the change, but")
    Peers.ignores_writes = false
    expect once().exit_code == 0 and owl.letters() == "FFPP"
  })
}

test "episodes that the storefront has lost aren't sold again" {
  with_owl(6, () => {
    owl.stock("")
    message = "owl: the storefront has lost episode 1, so releases are held\n"
    expect once_at(friday(0)) == CommandResult { exit_code: 1, stderr: message }
    expect owl.letters() == ""

    // The release that was held is made once they're back.
    owl.stock("FPP")
    expect once_at(friday(0) + 48h).exit_code == 0 and owl.letters() == "FFPP"
  })
}

test "a lost episode holds the next release's freeing as well as its sale" {
  with_moth(() => {
    expect release(0).exit_code == 0
    lost = moth.stocked(5)
    Peers.shelves["moth"] = List.filled_by(4, i => moth.stocked(i + 1))
    message = "moth: the storefront has lost episode 5, so releases are held\n"
    expect once_at(friday(1)) == CommandResult { exit_code: 1, stderr: message }
    expect moth.letters() == "FFPP"

    Peers.stock("moth", lost)
    expect once_at(friday(1) + 42h).exit_code == 0 and moth.letters() == "FFFPPP"
    expect Peers.announced() == ["moth 2", "moth 3"]
    expect Peers.told() == [moth.on_sale(5), moth.on_sale(6)]
  })
}

test "a list that can't be had or has a gap holds the series, and the log says why" {
  with_owl(6, () => {
    gapped = `{"now": "2027-03-05T18:00:00Z", "episodes": [{"number": 2, "access": "free"}]}`
    (behavior, complaint) = each(
      (Behavior { response: :down }, "owl: can't get the storefront's list: "),
      (Behavior { body: gapped }, "owl: the storefront lists episode 2 where 1 should be"),
    )
    set_peer_behavior("store", behavior)
    expect once_at(friday(0)).stderr.starts_with(complaint) and owl.letters() == "FPP"
    set_peer("store", :ok)
    expect once_at(friday(0) + 48h).exit_code == 0 and owl.letters() == "FFPP"
  })
}

test "nothing is released while the two clocks disagree" {
  with_owl(6, () => {
    Peers.clock_error = each(24h * 30, -6m)
    expect once_at(friday(0) + 1h).stderr.contains("the storefront's clock says")
    expect owl.letters() == "FPP"
  })
}

test "a damaged calendar or ledger holds its own series, and no other" {
  with_owl(4, () => {
    lark = owl.named("lark")
    lark.add("FPP", uploaded: 4)
    expect once().exit_code == 0
    damaged = each(owl.calendar_path(), owl.ledger_path())
    write_file(damaged, "\{")
    expect once_at(friday(0)).exit_code == 1 and read_file(damaged) == "\{"
    expect owl.letters() == "FPP" and lark.letters() == "FFPP"
  })
}

test "a ledger whose numbers are impossible is damaged, and stops nothing but its own series" {
  with_owl(4, () => {
    lark = owl.named("lark")
    lark.add("FPP", uploaded: 4)
    expect once().exit_code == 0
    (right, wrong) = each(
      (`"next_week":2983`, `"next_week":9223372036854775807`),
      (`"next_week":2983`, `"next_week":-2983000`),
      (`"sold":3`, `"sold":5`),
      (`"freed":1`, `"freed":4`),
      (`"announced":1`, `"announced":2`),
    )
    saved = owl.ledger() else panic("the keeper has met owl")
    write_file(owl.ledger_path(), saved.replace(right, wrong))

    run = once_at(friday(0))
    expect run.exit_code == 1 and run.stderr.contains("its file in state/ is damaged")
    expect owl.letters() == "FPP" and lark.letters() == "FFPP"
    expect published("html").contains("to be confirmed")
  })
}

test "the log says which fields of a damaged ledger disagree" {
  with_owl(3, () => {
    saved = owl.ledger() else panic("the keeper has met owl")
    write_file(owl.ledger_path(), saved.replace(`"owed_earlier":[]`, `"owed_earlier":[3]`))
    expect once().stderr.contains(`breaks a rule on "episodes", "announced" and "owed_earlier"`)
  })
}

test "a series whose calendar is taken out and put back makes up the weeks between" {
  with_moth(() => {
    remove_file(moth.calendar_path())
    for week in 0..2 {
      expect release(week) == CommandResult {} and moth.letters() == "FPPP"
    }

    moth.write_calendar()
    expect once_at(friday(1) + 18h).exit_code == 0 and moth.letters() == "FFFPPP"
    expect Peers.announced() == ["moth 2", "moth 3"] and Peers.told() == [moth.on_sale(6)]
  })
}

test "a series whose ledger is deleted is taken as new, with no word in the log" {
  with_moth(() => {
    expect release(0).exit_code == 0
    remove_file(moth.ledger_path())
    expect once_at(end_of_stop()) == CommandResult {} and moth.letters() == "FFPPP"
    expect once_at(friday(4)).exit_code == 0 and moth.letters() == "FFFPPP"
    expect Peers.announced() == ["moth 2", "moth 3"]
  })
}

test "an editor's working copies aren't series" {
  with_owl(3, () => {
    owl.named(".owl").write_calendar()
    write_file("{owl.calendar_path()}~", read_file(owl.calendar_path()) else panic("it's there"))
    expect once() == CommandResult {} and not published("json").contains(".owl")
  })
}

test "a release that can't be saved isn't made" {
  with_owl(6, () => {
    set_disk_fault(:full)
    expect once_at(friday(0)).exit_code == 1 and owl.letters() == "FPP"
    set_disk_fault(:ok)
    expect once().exit_code == 0 and owl.letters() == "FFPP"
  })
}

test "a folder with no series/ in it is refused" {
  with_owl(3, () => {
    run = run_command("once comics/uploads")
    expect run.exit_code == 2 and run.stderr.contains("no such file or folder")
  })
}
