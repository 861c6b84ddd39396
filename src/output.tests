import exec { FakeExec, FakeStreams, Script, Scripts }
import system { FakeDisk }
import ./checker { Checker }
import ./effective { Assignment }
import ./helpers { put_file, put_link, settings_of }
import ./problem { Place }

with Fs, Disk, FileInfo, FileControl = FakeDisk.new(),
  Exec, Scripts = FakeExec.new(),
  Net = FakeStreams.new()

fn publish_port(output: Output, port: Str) {
  Exec.register("check", Script {})
  verdict = Checker { program: "check", time_limit: 1s }.check(
    settings_of([("port", port)]),
    output.candidate(),
  )
  :approved(approved) = verdict else panic("this checker passes everything")
  _ = output.publish(approved)
}

test "only one watcher can use a folder" {
  first = Output.open("out")
  expect Output.open("out") fails Unavailable.in_use
  publish_port(first, "80")
  _ = take first
  expect Output.open("out").has_exact_text("settings.conf", "port = 80\n")
}

test "someone else's file isn't taken over" {
  name = each("settings.conf", "candidate.conf", "rejected.txt", "last-good.trials")
  put_file("etc/{name}", "# Mine")
  expect Output.open("etc") fails Unavailable.has_other_file(name)
}

test "the service is told the real path of the published file" {
  put_file("v1/app.conf", "")
  put_link("current", "v1")
  expect Output.open("current/out").published() == "/here/v1/out/settings.conf"
  expect Output.open("/").published() == "/settings.conf"
}

test "a link in the folder doesn't lead a save to another file" {
  output = Output.open("out")
  put_file("app.conf", "# Mine")
  put_link(each("out/settings.conf", "out/candidate.conf"), "../app.conf")
  expect publish_port(output, "80") fails io.Error { reason: :denied, .. }
  expect Fs.files["app.conf"] == "# Mine"
}

test "a link in the report's place doesn't lead to another file being saved or removed" {
  output = Output.open("out")
  put_file("app.conf", "# Mine")
  put_link("out/rejected.txt", "../app.conf")
  expect output.set_report("rejected") fails io.Error { reason: :denied, .. }
  output.set_report(none)
  expect Fs.files["app.conf"] == "# Mine"
}

test "a link in the record's place doesn't lead to another file being read, saved or removed" {
  output = Output.open("out")
  put_file("app.conf", "# Mine")
  put_link("out/last-good.trials", "../app.conf")
  expect output.read_record() fails io.Error { reason: :denied, .. }
  expect output.set_record("new") fails io.Error { reason: :denied, .. }
  output.set_record(none)
  expect Fs.files["app.conf"] == "# Mine" and output.read_record() is none
}

test "a record that's been saved or removed stays so after a power failure" {
  first = Output.open("out")
  first.set_record("old")
  record: Str? = each(none, "new")
  first.set_record(record)
  _ = take first
  Disk.restart(each(0..10))
  expect Output.open("out").has_exact_text("last-good.trials", record)
}

test "a power failure leaves the old settings or the new, in a folder that can be used again" {
  publish_port(Output.open("out"), "80")
  Fs.power_loss_after = each(0..12)
  publish_port(Output.open("out"), "81") catch _ {}
  Disk.restart(each(0..10))
  output = Output.open("out")
  expect output.has_exact_text("settings.conf", "port = 80\n")
    or output.has_exact_text("settings.conf", "port = 81\n")
}

// The values that a start would find in a published file with this text.
fn found_in(text: Str) -> Text? {
  output = Output.open("out")
  put_file("out/settings.conf", text)
  output.last_published().map(settings => effective.render(settings.values))
}

test found_in {
  ""                                    => ""
  "a = 1\nb = 2\n"                      => "a = 1\nb = 2\n"
  "# /f:9\na = 1\n# /a: #b:10\nb = 2\n" => "a = 1\nb = 2\n"
  "# from an earlier run\na = 1\n"      => "a = 1\n"
  "# Mine\na = 1\n"                     => none
  "# f:1\na = 1\n"                      => none
  "# /f\na = 1\n"                       => none
  "# /f:0\na = 1\n"                     => none
  "# /f:1 is mine\na = 1\n"             => none
  "# /f:1\r\na = 1\n"                   => none
  "\u{feff}# /f:1\na = 1\n"             => none
  "\u{feff}a = 1\n"                     => none
  "# /f:1\n"                            => none
  "# /f:1\na = 1"                       => none
  "# /f:1\na = 1\nb = 2\n"              => none
  "a = 1\n# /f:1\nb = 2\n"              => none
  "# /f:1\na = 1\n# /f:2\n"             => none
  "# /f:1\n# /f:2\na = 1\nb = 2\n"      => none
  "# /f:1\nb = 1\n# /f:2\na = 2\n"      => none
  "# /f:1\na = 1\n# /f:2\na = 1\n"      => none
}

test "comments don't count toward the limit on a published file" {
  output = Output.open("out")
  put_file("out/settings.conf", each("a = 1\nb = 2\n", "# /f:1\na = 1\n# /f:2\nb = 2\n"))
  expect output.without_origins(12)?.size == 12 and output.without_origins(11) is none
}

test "whatever a file is named, values that came from it are found again" (name: Text, line: u32) {
  place = Place { file: "/{name}", line: Int(line) + 1 }
  settings = effective.combine([Assignment { name: "a", value: "1", place }])
  expect found_in(origins.render(settings)) == "a = 1\n"
}
