// These tests run the real main on a simulated machine.
import system { FakeDisk }
import server/scenarios { CommandResult, read_file, run_command }

const parser = """
  if r1 == 0 goto bad
  r2 = u8[r0]
  check r2 != '!'
  accept
  bad:
  reject
  """

fn with_files(scene: fn()) {
  files: [(Str, [u8])] = [
    ("p.asm", parser),
    ("wrong.asm", "accept\ngoto nowhere"),
    ("bang", "!"),
    ("in/a", "a"),
    ("in/empty", ""),
    ("in/deeper/bang", "!"),
  ]
  scenarios.run(main, autostart: false, files: files, scene)
}

fn trouble(message: Str) -> CommandResult {
  CommandResult { exit_code: 2, stderr: "burrow: {message}\n" }
}

test "run says how each input ends" with scenarios {
  with_files(() => {
    expect run_command("run p.asm in/")
      == CommandResult { stdout: "in/a: accepted\nin/empty: rejected\n" }
    expect run_command("run p.asm bang in/a") == CommandResult {
      exit_code: 1,
      stdout: "bang: a check failed at line 3: check r2 != '!'\nin/a: accepted\n",
    }
  })
}

test "a missing file or a mistake in the source stops the command" with scenarios {
  with_files(() => {
    expect run_command("run p.asm x") == trouble("x: no such file or folder")
    expect run_command("run x bang") == trouble("x: no such file or folder")
    expect run_command("run wrong.asm bang") == trouble("wrong.asm:2: there's no label nowhere")
    expect run_command("run p.asm").exit_code == 2
  })
}

const summary = """
  seed: 7
  runs: 0
  tests: 1, with 1 byte in all
  branches: 2 of 3
    line 1 jumps in no test
  failures: 1
    failures/line-3-failed-check: a check failed at line 3: check r2 != '!'

  """

test "find saves the tests, the failures and a report" with scenarios {
  with_files(() => {
    expect run_command("find p.asm in/a bang --out found --seed 7 --runs 0")
      == CommandResult { exit_code: 1, stdout: summary }
    expect read_file("found/report.txt") == summary
    expect read_file("found/tests/0001") == "a"
    expect read_file("found/failures/line-3-failed-check") == "!"
  })
}

test "find exits with 0 if nothing fails" with scenarios {
  with_files(() => {
    expect run_command("find p.asm --out found --runs 500 --max-size 0").exit_code == 0
  })
}

test "find never writes over samples or earlier results" with scenarios {
  with_files(() => {
    // With this many runs, the test would never end if the search came before the refusal.
    command = "find p.asm in --runs 1000000000000 --out"
    expect run_command("{command} in") == trouble("can't make in: it isn't empty")
    expect run_command("{command} bang") == trouble("can't make bang: it already exists")
    expect run_command("{command} x/y") == trouble("can't make x/y: no such file or folder")
    expect read_file("in/a") == "a" and read_file("bang") == "!"
  })
}

test "whatever fails, the results are saved whole or not at all" with scenarios {
  set_time_limit(120s)
  scenarios.run(
    main,
    autostart: false,
    files: [("p.asm", parser), ("a", "a"), ("empty", "")],
    () => {
      scenarios.check_all_or_nothing("find p.asm a empty --out found --runs 0")
    },
  )
}

test "the search doesn't borrow from a check that fails" with scenarios {
  riff = "if r1 < 4 goto no\nr2 = u32[r0]\ncheck r2 == 'RIFF'\naccept\nno:\nreject\n"
  printed = """
    seed: 1
    runs: 5000
    tests: 1, with 0 bytes in all
    branches: 1 of 3
      line 1 falls through in no test
      line 3 is checked in no test
    failures: 1
      failures/line-3-failed-check: a check failed at line 3: check r2 == 'RIFF'

    """
  scenarios.run(main, autostart: false, files: [("riff.asm", riff)], () => {
    expect run_command("find riff.asm --runs 5000 --out out")
      == CommandResult { exit_code: 1, stdout: printed }
  })
}

test "a folder with something in it is refused as not empty" with scenarios {
  source = "if r1 < 2 goto ok\nreject\nok:\naccept\n"
  scenarios.run(main, autostart: false, files: [("p.asm", source), ("out/note", "keep me")], () => {
    expect run_command("find p.asm --out out") == trouble("can't make out: it isn't empty")
    expect run_command("run p.asm out") == CommandResult { stdout: "out/note: rejected\n" }
  })
}

test "a link into a locked subfolder isn't said to lead out"
    with Fs, Disk, FileInfo, FileControl = FakeDisk.new() {
  (Fs.files["in/locked/a"], Fs.files["outside"]) = ([], [])
  file_details.make_symlink("locked/a", "in/inward")
  file_details.make_symlink("../outside", "in/outward")
  file_details.chmod("in/locked", 0)
  expect leads_out("in", "outward") and not leads_out("in", "inward")
}

test "more data needs a block above it" with scenarios {
  source = "const k 1\ndata + k\nbuffer late 1\naccept\n"
  scenarios.run(main, autostart: false, files: [("p.asm", source), ("x", "")], () => {
    expect run_command("run p.asm x")
      == trouble("p.asm:2: there's no data or buffer above to add to")
  })
}
