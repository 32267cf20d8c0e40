import system { FakeDisk }

with Fs, Disk, FileInfo, FileControl = FakeDisk.new()

fn comics() -> Folder { Folder { top: "comics" } }

test "a ledger that can't be read isn't taken for a new series" {
  expect comics().ledger("moth") is none
  Fs.write_file("comics/state/moth.json", "")
  Fs.denied = ["comics/state/moth.json"]
  expect comics().ledger("moth") fails io.Error { reason: :denied, .. }
}

test "a published file is only written when it changes" {
  comics().publish("calendar.html", "Friday")
  changes = Fs.changes_tried
  comics().publish("calendar.html", "Friday")
  expect Fs.changes_tried == changes
  comics().publish("calendar.html", "Monday")
  expect io.read_text("comics/public/calendar.html") == "Monday"
}
