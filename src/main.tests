// These tests run the real main on a simulated machine.
import file_details
import io
import sim
import system { FakeDisk, FakeEnv, FakeLog, FakeStdout }
import tasks
import unix
import server/scenarios { CommandResult, main_host, run_command, start_command, write_file }
import ./ages { day }
import ./fake_files { set_date }

fn with_tool(scene: fn()) {
  scenarios.run(main, autostart: false, files: [("home/index.php", "")], scene)
}

fn make(name: Str, age: Duration) {
  write_file("home/{name}", "")
  main_host().run_function(() => set_date(name, Clock.now() - age, top: "home"))
}

fn make_account() {
  for days in 0..60 { make("mail-{days}.eml", day * days + 3h) }
  for hours in 0..24 { make("sess_{(0xabc000 + hours * 977).hex(6)}", 1h * hours) }
  for days in 10..25 { make("export-2025-03-{days}.csv", day * (700 - days)) }
}

const account_report = """
   60  60.0%  mail-<n>.eml
              growing unchecked, by 1 file a day: old files stay while new ones arrive
              newest 3 hours old, oldest 59 days
              e.g. mail-21.eml
              e.g. mail-32.eml
              e.g. mail-45.eml

   24  24.0%  sess_a<hex>
              steady: it has no old files, so they seem to be cleaned up
              newest 0 minutes old, oldest 23 hours
              e.g. sess_abcf44
              e.g. sess_abf56e
              e.g. sess_ac13f6

   15  15.0%  export-<date>.csv
              abandoned: its files have stopped coming
              newest 676 days old, oldest 690 days
              e.g. export-2025-03-11.csv
              e.g. export-2025-03-16.csv
              e.g. export-2025-03-24.csv

    1   1.0%  leftover
              smaller families and lone files
              newest 0 minutes old, oldest 0 minutes
              e.g. index.php

  100 100.0%  files seen, counting folders and links

  The account gains 1 file a day.
  A limit of 200 files would fill in 100 days.
  If the steady families aren't held in check after all, it would fill in 3 days.
  """

test "it reports the families, their samples and the forecast" with scenarios {
  with_tool(() => {
    make_account()
    expect run_command("home --limit 200") == CommandResult { stdout: account_report + "\n" }
  })
}

test "families that aren't listed join the leftovers, and stay in the forecast" with scenarios {
  with_tool(() => {
    make_account()
    output = run_command("home --limit 200 --top 1").stdout
    expect output.contains(" 40  40.0%  leftover\n") and not output.contains("sess_<hex>")
    expect output.lines().last_items(3) == account_report.lines().last_items(3)
  })
}

test "files from the future take up slots, but add nothing to the pace" with scenarios {
  with_tool(() => {
    make_account()
    for number in 100..150 { make("mail-{number}.eml", -1m * number) }
    for number in 0..10 { make("skewed-{number}", -day) }
    output = run_command("home --limit 200").stdout
    expect output.contains(
      "110  68.8%  mail-<n>.eml\n            growing unchecked, by 1 file a day"
    )
    expect output.contains("oldest 59 days, 50 dated in the future\n")
    expect output.contains(
      "skewed-<n>\n            not judged: none of its files has a usable date"
    )
    expect output.contains("A limit of 200 files would fill in 40 days.\n")
  })
}

test "a file from the future that completes a family leaves the growth as it was" with scenarios {
  with_tool(() => {
    for name in "index.php about blog contact help home jobs news shop team".words() {
      make(name, day * 400)
    }

    for days in 0..9 { make("job{days}.log", day * days) }
    expect run_command("home").stdout.contains("The account gains 9 files in four weeks.\n")

    make("job9.log", -day * 365)
    output = run_command("home").stdout
    expect output.contains("The account gains 9 files in four weeks.\n")
    expect output.contains("10  50.0%  job<n>.log\n           not judged: few of its files have")
  })
}

test "as of the day that it filled, a factory that has been blocked since is growing"
    with scenarios {
  with_tool(() => {
    noon = Clock.now().round_down(day) - day * 21 + 12h
    for days in 0..60 { make("mail-{days}.eml", Clock.now() - noon + day * days) }
    make("mail-60.eml", day)
    make("index.php", day * 400)
    expect run_command("home").stdout.starts_with("61  98.4%  mail-<n>.eml\n")

    date = time.date(noon)
    result = run_command("home --limit 100 --as-of {date}")
    expect result.exit_code == 0
    expect result.stdout.lines().first_items(5) == [
      "Judged as of {date}.",
      "",
      "61  98.4%  mail-<n>.eml",
      "           growing unchecked, by 1 file a day: old files stay while new ones arrive",
      "           newest 12 hours old, oldest 59 days, 1 dated after {date}",
    ]
    expect result.stdout.ends_with("a day.\nA limit of 100 files would fill in 38 days.\n")
  })
}

test "as of today, files from the future add nothing to the pace" with scenarios {
  with_tool(() => {
    make("index.php", day * 400)
    for number in 1..=15 { make("job{number}.log", -50m * number) }
    for days in 1..=5 { make("job{100 + days}.log", -day * days) }
    date = time.date(Clock.now())
    output = run_command("home --as-of {date}").stdout
    expect output.contains("usable date\n           5 dated after {date}, 15 dated in the future\n")
    expect output.ends_with(
      "The account doesn't seem to be growing.\n"
        + "To see how long a higher limit would last, add --limit N.\n"
    )
  })
}

test "it refuses a day that's in another form, or isn't on the calendar" with scenarios {
  with_tool(() => {
    for date in [
      "2026-02-30", "15/12/2026", "2026-12-5", "2026-02-29", "2026-13-01", "20261215", "20802",
      "26-12-15", "+2026-12-15", "2026-12-15T12:00:00Z", "2026-12-15x", "",
    ] {
      result = run_command("home --as-of={date}")
      expect result.exit_code == 2 and result.stdout == "" and result.stderr.contains("--as-of")
    }

    for date in ["2024-02-29", "0000-01-01"] {
      expect run_command("home --as-of {date}").stdout.starts_with("Judged as of {date}.\n\n")
    }
  })
}

test "it refuses a day until that day begins in UTC" with scenarios {
  with_tool(() => {
    midnight = Clock.now().round_down(day) + day
    (today, tomorrow) = (time.date(Clock.now()), time.date(midnight))
    _ = tasks.sleep(midnight - Clock.now() - 1m)
    for date in ["{tomorrow}", "{time.date(midnight + day * 365)}", "9999-12-31"] {
      result = run_command("home --as-of {date}")
      expect result.exit_code == 2 and result.stdout == ""
      expect result.stderr.starts_with(
        "filefactory: --as-of can't be after today, which is {today} in UTC"
      )
    }

    _ = tasks.sleep(1m)
    expect run_command("home --as-of {tomorrow}").stdout.starts_with("Judged as of {tomorrow}.\n")
  })
}

test "a young flood that writes two files a job is growing" with scenarios {
  with_tool(() => {
    make("index.php", day * 400)
    for number in 0..20 {
      for suffix in ["out", "err"] { make("job{number}.{suffix}", 12h * number) }
    }

    output = run_command("home --limit 441").stdout
    expect output.count("growing unchecked, by 2 files a day") == 2
    expect output.ends_with("A limit of 441 files would fill in 100 days.\n")
  })
}

test "it says so if the limit is full already, or would never fill" with scenarios {
  with_tool(() => {
    make("index.php", day * 400)
    expect run_command("home -l 1").stdout.ends_with("A limit of 1 file is already full.\n")
    expect run_command("home -l 2").stdout.ends_with("A limit of 2 files wouldn't fill.\n")
    expect run_command("home").stdout.ends_with("add --limit N.\n")
    make_account()
    expect run_command("home -l 101").stdout.ends_with("it would fill within a day.\n")
    expect run_command("home -l 9223372036854775807").stdout.ends_with("over a century.\n")
  })
}

test "two forecasts of over a century are given as one" with scenarios {
  with_tool(() => {
    for number in 0..100 { make("logs/old{number}.txt", day * 10 * number) }
    for number in 0..20 { make("tmp/job{number}.out", day * (number / 4)) }
    expect run_command("home --limit 100000000").stdout.lines().last()
      == "A limit of 100,000,000 files would last over a century."
  })
}

// Renames a folder of `size` files just before one of the tool's file operations. Returns false if
// the tool ended first.
fn expect_family_despite_rename(size: Int, operation: Int) -> Bool {
  main_host().edit_disk((edit disk) => {
    for number in 0..size { disk.files["account/cache/job{number}.out"] = [] }
  })

  (result, renamed) = sim.pause_at_file_operation(
    operation,
    1m,
    () => run_command("account"),
    _ => main_host().run_function(() => io.rename("account/cache", "account/cache.old")),
  )

  expect result.stdout.lines()[0].words().list() is [count, _, template]
    and count == size.with_commas()
    and template is "cache/job<n>.out" | "cache.old/job<n>.out"
  expect result.stdout.contains("\n{(size + 1).with_commas()} 100.0%  files seen")
  expect result.exit_code == 0
  renamed is not none
}

test "a folder that's renamed between the walks has its family listed" with scenarios {
  set_time_limit(120s)
  with_tool(() => { expect expect_family_despite_rename(2000, operation: 16) })
}

test "whenever a folder is renamed, its files are seen and its family is listed" with scenarios {
  set_time_limit(120s)
  with_tool(() => {
    operation = each(1..=50)
    is_renamed = expect_family_despite_rename(20, operation)
    if operation == 50 { expect not is_renamed }  // So no operation was left out.
  })
}

test "a family that's removed between the walks needs no warning" with scenarios {
  with_tool(() => {
    for number in 0..20 { write_file("home/cache/job{number}.out", "") }
    (result, removed) = sim.pause_at_file_operation(
      16,
      1m,
      () => run_command("home"),
      _ => main_host().run_function(() => io.remove_tree("home/cache")),
    )

    expect removed is not none
    expect result.exit_code == 0 and result.stdout.contains("1 100.0%  files seen")
  })
}

test "if the account changes during each try, the report says so, and the exit code is 1"
    with Fs, Disk, FileInfo, FileControl = FakeDisk.new(),
      Env = FakeEnv { arguments: ["home"], trusts_arguments: true },
      Stdout, Console = FakeStdout.new(),
      Log = FakeLog.new() {
  names = List.filled_by(20, number => "job{number}.out")
  for name in names { Fs.files["home/{name}"] = [] }

  // The files are elsewhere during each first walk, and back for each count.
  listing = names.map(name => unix.Entry { name: copy name.bytes, kind: :file })
  for batch in [[], listing, [], []] { FileInfo.read_names.answer_next(:ok(batch)) }

  expect main() == 1
  expect Stdout.out.contains(
    "20 100.0%  files seen, counting folders and links\n\n"
      + "The account changed during the survey, so the leftover may hide a family. Run it again.\n\n"
  )
  expect Log.lines == ["filefactory: the account changed during the survey"]
}

test "a folder that can't be read is named, and the exit code is 1" with scenarios {
  with_tool(() => {
    for number in 0..7 { write_file("home/locked{number}/file", "") }
    main_host()
      .run_function(() => for number in 0..7 { file_details.chmod("home/locked{number}", 0) })

    result = run_command("home")
    expect result.exit_code == 1
    expect result.stderr == "filefactory: part of the account couldn't be read\n"
    expect result.stdout.contains("8 100.0%  files seen")
    expect result.stdout.contains("Couldn't read: 7 folders\n  locked")
    expect result.stdout.contains("/: access is denied\n  and 2 more\nThe survey is incomplete")
  })
}

test "a file that can't be examined is counted, and the exit code is 1" with scenarios {
  with_tool(() => {
    main_host().edit_disk((edit disk) => { disk.denied = ["home/index.php"] })
    result = run_command("home")
    expect result.exit_code == 1
    expect result.stdout.contains("1 with no date\n")
      and result.stdout.contains("examine: 1 file\n")
  })
}

test "a mount point and hard links are noted, and aren't failures" with scenarios {
  with_tool(() => {
    write_file("home/disk/file", "")
    main_host().edit_disk((edit disk) => disk.mount("home/disk"))
    main_host().run_function(() => file_details.make_hard_link("home/index.php", "home/again"))
    result = run_command("home")
    expect result.exit_code == 0
    expect result.stdout.contains("Hard links: 2 names")
    expect result.stdout.contains("Not entered: 1 mount point\n  disk/\n")
  })
}

test "it refuses a wrong command line, and what isn't a folder" with scenarios {
  with_tool(() => {
    expect run_command("x")
      == CommandResult { exit_code: 2, stderr: "filefactory: \"x\": no such file or folder\n" }
    for arguments in ["", "home/index.php", "home --limit 0", "home --top 0", "home -l many"] {
      expect run_command(arguments).exit_code == 2
    }
  })
}

test "a reader that goes away ends the tool with 141" with scenarios {
  with_tool(() => {
    process = start_command("home")
    process.close_output()
    expect process.wait_for_exit(1m) == 141
  })
}
