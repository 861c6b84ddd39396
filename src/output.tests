import exec { FakeExec, FakeStreams, Script, Scripts }
import system { FakeDisk }
import ./checker { Checker }
import ./helpers { put_file, put_link, settings_of }

with Fs, Disk, FileInfo, FileControl = FakeDisk.new(),
  Exec, Scripts = FakeExec.new(),
  Net = FakeStreams.new()

fn publish_port(output: Output, port: Str) {
  Exec.register("check", Script {})
  verdict = Checker { program: "check", time_limit: 1s }.check(
    settings_of([("port", port)]),
    output.candidate(),
  )
  :approved(approved) = verdict else panic("this checker passes everything")
  _ = output.publish(approved)
}

test "only one watcher can use a folder" {
  first = Output.open("out")
  expect Output.open("out") fails Unavailable.in_use
  publish_port(first, "80")
  _ = take first
  expect Output.open("out").holds("port = 80\n")
}

test "someone else's file isn't taken over" {
  name = each("settings.conf", "candidate.conf", "rejected.txt", "last-good.trials")
  put_file("etc/{name}", "# Mine")
  expect Output.open("etc") fails Unavailable.has_other_file(name)
}

test "the service is told the real path of the published file" {
  put_file("v1/app.conf", "")
  put_link("current", "v1")
  expect Output.open("current/out").published() == "/here/v1/out/settings.conf"
  expect Output.open("/").published() == "/settings.conf"
}

test "a link in the folder doesn't lead a save to another file" {
  output = Output.open("out")
  put_file("app.conf", "# Mine")
  put_link(each("out/settings.conf", "out/candidate.conf"), "../app.conf")
  expect publish_port(output, "80") fails io.Error { reason: :denied, .. }
  expect Fs.files["app.conf"] == "# Mine"
}

test "a link in the report's place doesn't lead to another file being saved or removed" {
  output = Output.open("out")
  put_file("app.conf", "# Mine")
  put_link("out/rejected.txt", "../app.conf")
  expect output.set_report("rejected") fails io.Error { reason: :denied, .. }
  output.set_report(none)
  expect Fs.files["app.conf"] == "# Mine"
}

test "a link in the record's place doesn't lead to another file being read, saved or removed" {
  output = Output.open("out")
  put_file("app.conf", "# Mine")
  put_link("out/last-good.trials", "../app.conf")
  expect output.read_record() fails io.Error { reason: :denied, .. }
  expect output.set_record("new") fails io.Error { reason: :denied, .. }
  output.set_record(none)
  expect Fs.files["app.conf"] == "# Mine" and output.read_record() is none
}

test "a record that's been saved or removed stays so after a power failure" {
  first = Output.open("out")
  first.set_record("old")
  record: Str? = each(none, "new")
  first.set_record(record)
  _ = take first
  Disk.restart(each(0..10))
  expect Output.open("out").holds_record(record)
}

test "a power failure leaves the old settings or the new, in a folder that can be used again" {
  publish_port(Output.open("out"), "80")
  Fs.power_loss_after = each(0..12)
  publish_port(Output.open("out"), "81") catch _ {}
  Disk.restart(each(0..10))
  output = Output.open("out")
  expect output.holds("port = 80\n") or output.holds("port = 81\n")
}
