// These tests run the real main on a simulated machine.
import system { FakeDisk }
import server/scenarios { CommandResult, read_file, run_command }
import ./fixtures { parser_for }
import ./plain_search
import ./random_parsers

const parser = """
  if r1 == 0 goto bad
  r2 = u8[r0]
  check r2 != '!'
  accept
  bad:
  reject
  """

fn with_files(scene: fn()) {
  files: [(Str, [u8])] = [
    ("p.asm", parser),
    ("wrong.asm", "accept\ngoto nowhere"),
    ("bang", "!"),
    ("in/a", "a"),
    ("in/empty", ""),
    ("in/deeper/bang", "!"),
  ]
  scenarios.run(main, autostart: false, files: files, scene)
}

fn trouble(message: Str) -> CommandResult {
  CommandResult { exit_code: 2, stderr: "burrow: {message}\n" }
}

test "run says how each input ends" with scenarios {
  with_files(() => {
    expect run_command("run p.asm in/")
      == CommandResult { stdout: "in/a: accepted\nin/empty: rejected\n" }
    expect run_command("run p.asm bang in/a") == CommandResult {
      exit_code: 1,
      stdout: "bang: a check failed at line 3: check r2 != '!'\nin/a: accepted\n",
    }
  })
}

test "a missing file or a mistake in the source stops the command" with scenarios {
  with_files(() => {
    expect run_command("run p.asm x") == trouble("x: no such file or folder")
    expect run_command("run x bang") == trouble("x: no such file or folder")
    expect run_command("run wrong.asm bang") == trouble("wrong.asm:2: there's no label nowhere")
    expect run_command("run p.asm").exit_code == 2
  })
}

const summary = """
  seed: 7
  runs: 0
  tests: 1, with 1 byte in all
  branches: 2 of 3
    line 1 jumps in no test
  failures: 1
    failures/line-3-failed-check: a check failed at line 3: check r2 != '!'

  """

test "find saves the tests, the failures and a report" with scenarios {
  with_files(() => {
    expect run_command("find p.asm in/a bang --out found --seed 7 --runs 0")
      == CommandResult { exit_code: 1, stdout: summary }
    expect read_file("found/report.txt") == summary
    expect read_file("found/tests/0001") == "a"
    expect read_file("found/failures/line-3-failed-check") == "!"
  })
}

test "find exits with 0 if nothing fails" with scenarios {
  with_files(() => {
    expect run_command("find p.asm --out found --runs 500 --max-size 0").exit_code == 0
  })
}

test "find never writes over samples or earlier results" with scenarios {
  with_files(() => {
    // With this many runs, the test would never end if the search came before the refusal.
    command = "find p.asm in --runs 1000000000000 --out"
    expect run_command("{command} in") == trouble("can't make in: it isn't empty")
    expect run_command("{command} bang") == trouble("can't make bang: it already exists")
    expect run_command("{command} x/y") == trouble("can't make x/y: no such file or folder")
    expect read_file("in/a") == "a" and read_file("bang") == "!"
  })
}

test "whatever fails, the results are saved whole or not at all" with scenarios {
  set_time_limit(120s)
  scenarios.run(
    main,
    autostart: false,
    files: [("p.asm", parser), ("a", "a"), ("empty", "")],
    () => {
      scenarios.check_all_or_nothing("find p.asm a empty --out found --runs 0")
    },
  )
}

test "the search doesn't borrow from a check that fails" with scenarios {
  riff = "if r1 < 4 goto no\nr2 = u32[r0]\ncheck r2 == 'RIFF'\naccept\nno:\nreject\n"
  printed = """
    seed: 1
    runs: 5000
    tests: 1, with 0 bytes in all
    branches: 1 of 3
      line 1 falls through in no test
      line 3 is checked in no test
    failures: 1
      failures/line-3-failed-check: a check failed at line 3: check r2 == 'RIFF'

    """
  scenarios.run(main, autostart: false, files: [("riff.asm", riff)], () => {
    expect run_command("find riff.asm --runs 5000 --out out")
      == CommandResult { exit_code: 1, stdout: printed }
  })
}

test "a folder with something in it is refused as not empty" with scenarios {
  source = "if r1 < 2 goto ok\nreject\nok:\naccept\n"
  scenarios.run(main, autostart: false, files: [("p.asm", source), ("out/note", "keep me")], () => {
    expect run_command("find p.asm --out out") == trouble("can't make out: it isn't empty")
    expect run_command("run p.asm out") == CommandResult { stdout: "out/note: rejected\n" }
  })
}

test "a link into a locked subfolder isn't said to lead out"
    with Fs, Disk, FileInfo, FileControl = FakeDisk.new() {
  (Fs.files["in/locked/a"], Fs.files["outside"]) = ([], [])
  file_details.make_symlink("locked/a", "in/inward")
  file_details.make_symlink("../outside", "in/outward")
  file_details.chmod("in/locked", 0)
  expect leads_out("in", "outward") and not leads_out("in", "inward")
}

test "more data needs a block above it" with scenarios {
  source = "const k 1\ndata + k\nbuffer late 1\naccept\n"
  scenarios.run(main, autostart: false, files: [("p.asm", source), ("x", "")], () => {
    expect run_command("run p.asm x")
      == trouble("p.asm:2: there's no data or buffer above to add to")
  })
}

test "with fences, an address that names a block has to be inside it" with scenarios {
  source = """
    buffer first 4
    data table 1, 2
    const alias first
    data + "ab"
    r2 = u8[r0]
    r3 = table - first
    if r2 == 'a' goto inside
    if r2 == 'b' goto past
    if r2 == 'c' goto across
    if r2 == 'd' goto before
    if r2 == 'e' goto other
    if r2 == 'f' goto input
    r4 = u8[alias + r3]
    r5 = first
    r5 = u8[table + r5 - first]
    check r4 == r5
    reject
    inside:
    u32[first] = 7
    r4 = u16[table + 2]
    check r4 == 'ab'
    accept
    past:
    u8[first + 4] = 9
    accept
    across:
    r4 = u16[first + 3]
    accept
    before:
    r4 = u8[table - 1]
    accept
    other:
    r4 = u8[first + r3]
    accept
    input:
    r3 = r0 - first
    r4 = u8[first + r3]
    accept
    """
  printed = """
    in/a: accepted
    in/b: a store was outside first (offset 4, width 1, size 4) at line 24: u8[first + 4] = 9
    in/c: a load was outside first (offset 3, width 2, size 4) at line 27: r4 = u16[first + 3]
    in/d: a load was outside table (offset -1, width 1, size 4) at line 30: r4 = u8[table - 1]
    in/e: a load was outside first (offset 4100, width 1, size 4) at line 33: r4 = u8[first + r3]
    in/f: a load was outside first (offset 2147479552, width 1, size 4) at line 37: r4 = u8[first + r3]
    in/g: rejected

    """
  scenarios.run(main, autostart: false, files: [("p.asm", source), ("in/a", "a")], () => {
    for letter in "bcdefg".chars { scenarios.write_file("in/{letter}", "{letter}") }
    expect run_command("run p.asm in --fence") == CommandResult { exit_code: 1, stdout: printed }

    accepted = "abcdef".char_list().map(letter => "in/{letter}: accepted\n").join("")
    expect run_command("run p.asm in") == CommandResult { stdout: "{accepted}in/g: rejected\n" }
  })
}

test "with fences, any other address overruns the block that it's near" with scenarios {
  source = """
    # The input is an address, in decimal.
    buffer low 4
    buffer none 0
    data high "abc"
    digit:
    r3 = u8[r0 + r2]
    r3 = r3 - '0'
    r4 = r4 * 10
    r4 = r4 + r3
    r2 = r2 + 1
    if r2 < r1 goto digit
    u16[r4] = 1
    accept
    """
  printed = """
    in/02047: a store was outside the memory at line 12: u16[r4] = 1
    in/02048: a store was outside low (offset -2048, width 2, size 4) at line 12: u16[r4] = 1
    in/04095: a store was outside low (offset -1, width 2, size 4) at line 12: u16[r4] = 1
    in/04098: accepted
    in/04099: a store was outside low (offset 3, width 2, size 4) at line 12: u16[r4] = 1
    in/06147: a store was outside low (offset 2051, width 2, size 4) at line 12: u16[r4] = 1
    in/06148: a store was outside none (offset -2048, width 2, size 0) at line 12: u16[r4] = 1
    in/08196: a store was outside none (offset 0, width 2, size 0) at line 12: u16[r4] = 1
    in/12292: accepted
    in/12294: a store was outside high (offset 2, width 2, size 3) at line 12: u16[r4] = 1
    in/14342: a store was outside high (offset 2050, width 2, size 3) at line 12: u16[r4] = 1
    in/14343: a store was outside the memory at line 12: u16[r4] = 1
    in/input: a store was outside the memory at line 12: u16[r4] = 1

    """
  scenarios.run(
    main,
    autostart: false,
    files: [("p.asm", source), ("in/input", "2147483648")],
    () => {
      for address in [
        2047, 2048, 4095, 4098, 4099, 6147, 6148, 8196, 12_292, 12_294, 14_342, 14_343,
      ] {
        scenarios.write_file("in/{address.zero_pad(5)}", "{address}")
      }

      expect run_command("run --fence p.asm in") == CommandResult { exit_code: 1, stdout: printed }
    },
  )
}

test "with fences, a copying routine has a bug for each block that it overruns" with scenarios {
  source = """
    buffer user_name 3
    buffer city 1
    buffer spare 64
    if r1 == 0 goto empty
    r2 = u8[r0]
    r5 = user_name
    if r2 == 'n' goto copy
    r5 = city
    if r2 == 'c' goto copy
    r5 = 0
    copy:
    r4 = u8[r0 + r3]
    u8[r5 + r3] = r4
    r3 = r3 + 1
    if r3 < r1 goto copy
    accept
    empty:
    reject
    """
  printed = """
    seed: 1
    runs: 0
    fences: on
    tests: 1, with 0 bytes in all
    branches: 1 of 8
      line 4 falls through in no test
      line 7 falls through in no test
      line 7 jumps in no test
      line 9 falls through in no test
      line 9 jumps in no test
      line 15 falls through in no test
      line 15 jumps in no test
    failures: 3
      failures/line-13-bad-store: a store was outside the memory at line 13: u8[r5 + r3] = r4
      failures/line-13-bad-store-user_name: a store was outside user_name (offset 3, width 1, size 3) at line 13: u8[r5 + r3] = r4
      failures/line-13-bad-store-city: a store was outside city (offset 1, width 1, size 1) at line 13: u8[r5 + r3] = r4

    """
  replayed = """
    out/tests/0001: rejected
    out/failures/line-13-bad-store: a store was outside the memory at line 13: u8[r5 + r3] = r4
    out/failures/line-13-bad-store-city: a store was outside city (offset 1, width 1, size 1) at line 13: u8[r5 + r3] = r4
    out/failures/line-13-bad-store-user_name: a store was outside user_name (offset 3, width 1, size 3) at line 13: u8[r5 + r3] = r4

    """
  files: [(Str, [u8])] = [
    ("p.asm", source),
    ("samples/a", "cxxxxx"),
    ("samples/b", "nxxxxxxx"),
    ("samples/c", "nxxxx"),
    ("samples/d", "z"),
    ("samples/e", ""),
  ]
  scenarios.run(main, autostart: false, files: files, () => {
    expect run_command("find p.asm samples --fence --runs 0 --out out")
      == CommandResult { exit_code: 1, stdout: printed }
    expect read_file("out/tests/0001") == ""
    expect read_file("out/failures/line-13-bad-store") == "z"
    expect read_file("out/failures/line-13-bad-store-user_name") == "nxxx"
    expect read_file("out/failures/line-13-bad-store-city") == "cx"
    expect run_command("run p.asm out/tests out/failures --fence")
      == CommandResult { exit_code: 1, stdout: replayed }
  })
}

test "with fences, the search finds the one index that's past a table" with scenarios {
  source = """
    buffer kinds 255
    buffer spare 16
    if r1 == 0 goto empty
    r2 = u8[r0]
    r3 = u8[kinds + r2]
    accept
    empty:
    reject
    """
  printed = """
    seed: 1
    runs: 50000
    fences: on
    tests: 2, with 1 byte in all
    branches: 2 of 2
    failures: 1
      failures/line-5-bad-load-kinds: a load was outside kinds (offset 255, width 1, size 255) at line 5: r3 = u8[kinds + r2]

    """
  scenarios.run(main, autostart: false, files: [("p.asm", source)], () => {
    expect run_command("find p.asm --fence --runs 50000 --out out")
      == CommandResult { exit_code: 1, stdout: printed }
    expect scenarios.read_file_bytes("out/failures/line-5-bad-load-kinds") == [0xff]
  })
}

test "a hang that's cut off is saved as it is without --steps, and run repeats it" with scenarios {
  source = "steps 1000000\nif r1 == 0 goto empty\nspin:\ngoto spin\nempty:\nreject\n"
  failure = "failures/line-4-out-of-steps: the parser ran out of steps at line 4: goto spin"
  printed = """
    seed: 1
    runs: 20000
    steps: 100
    tests: 1, with 0 bytes in all
    branches: 1 of 2
      line 2 falls through in no test
    failures: 1
      {failure}

    """
  scenarios.run(main, autostart: false, files: [("p.asm", source)], () => {
    expect run_command("find p.asm --steps 100 --runs 20000 --out out")
      == CommandResult { exit_code: 1, stdout: printed }
    expect scenarios.read_file_bytes("out/failures/line-4-out-of-steps")?.size == 1
    expect run_command("run p.asm out/tests out/failures")
      == CommandResult { exit_code: 1, stdout: "out/tests/0001: rejected\nout/{failure}\n" }
  })
}

test "a hang is named for the line where the parser's own steps run out" with scenarios {
  source = "steps 1001\nif r1 == 0 goto empty\nspin:\nr2 = 1\ngoto spin\nempty:\nreject\n"
  failure = "failures/line-4-out-of-steps: the parser ran out of steps at line 4: r2 = 1\n"
  scenarios.run(main, autostart: false, files: [("p.asm", source)], () => {
    found = run_command("find p.asm --steps {each(10, 11)} --runs 100 --out out")
    expect found.stdout.ends_with("failures: 1\n  {failure}")
    expect run_command("run p.asm out/failures").stdout == "out/{failure}"
  })
}

const byte_counter = "again:\nif r2 == r1 goto done\nr2 = r2 + 1\ngoto again\ndone:\naccept\n"

test "samples keep the parser's own limit" with scenarios {
  printed = """
    seed: 1
    runs: 0
    steps: 5
    tests: 1, with 8 bytes in all
    branches: 2 of 2
    failures: 0

    """
  files: [(Str, [u8])] = [("p.asm", byte_counter), ("sample", "abcdefgh")]
  scenarios.run(main, autostart: false, files: files, () => {
    expect run_command("find p.asm sample --steps 5 --runs 0 --out out")
      == CommandResult { stdout: printed }
    expect read_file("out/tests/0001") == "abcdefgh"
  })
}

test "an input may take all of --steps, and no more" with scenarios {
  source = "if r1 == 0 goto empty\nr2 = u8[r0]\naccept\nempty:\nreject\n"
  (steps, found, stderr) = each(
    (3, "tests: 2, with 1 byte in all\nbranches: 2 of 2", ""),
    (
      2,
      "tests: 1, with 0 bytes in all\nbranches: 1 of 2\n  line 1 falls through in no test",
      steps_warning,
    ),
  )
  scenarios.run(main, autostart: false, files: [("p.asm", source)], () => {
    expect run_command("find p.asm --steps {steps} --runs 20000 --max-size 1 --out out")
      == CommandResult {
        stdout: "seed: 1\nruns: 20000\nsteps: {steps}\n{found}\nfailures: 0\n",
        stderr,
      }
  })
}

const steps_warning =
  "burrow: --steps cut off some inputs that would have ended, so a higher --steps may find more\n"

test "it warns if --steps is too low for an input that would have ended" with scenarios {
  source = """
    buffer table 256
    fill:
    u8[table + r2] = r2
    r2 = r2 + 1
    if r2 < 256 goto fill
    if r1 == 0 goto no
    r3 = u8[r0]
    check r3 != 'x'
    accept
    no:
    reject
    """
  printed = """
    seed: 1
    runs: 20000
    steps: 500
    tests: 1, with 0 bytes in all
    branches: 3 of 5
      line 6 falls through in no test
      line 8 is checked in no test
    failures: 0

    """
  scenarios.run(main, autostart: false, files: [("p.asm", source)], () => {
    expect run_command("find p.asm --steps 500 --runs 20000 --out out")
      == CommandResult { stdout: printed, stderr: steps_warning }
    expect read_file("out/report.txt") == printed
    expect run_command("find p.asm --steps 772 --runs 20000 --out enough").stderr == ""
  })
}

test "it warns just when the plain search finds that it has dropped an input, for any parser" (
  seed: u64,
  cutoff: u8,
) with scenarios {
  (source, steps) = (random_parsers.source(seed), u32(cutoff) + 1)
  program = parser_for(source)
  plain = plain_search.search(program, [copy "sample".bytes], seed, 100, 32, steps)
  scenarios.run(main, autostart: false, files: [("p.asm", source), ("a", "sample")], () => {
    options = "--seed {seed} --steps {steps} --runs 100 --max-size 32"
    expect run_command("find p.asm a {options} --out out").stderr
      == if plain.has_dropped_slow { steps_warning } else { "" }
  })
}

test "--steps doesn't raise the parser's limit" with scenarios {
  printed = """
    seed: 1
    runs: 20000
    steps: 4294967295
    tests: 1, with 1 byte in all
    branches: 2 of 2
    failures: 1
      failures/line-5-out-of-steps: the parser ran out of steps at line 5: goto again

    """
  scenarios.run(main, autostart: false, files: [("p.asm", "steps 5\n{byte_counter}")], () => {
    expect run_command("find p.asm --steps 4294967295 --runs 20000 --out out")
      == CommandResult { exit_code: 1, stdout: printed }
  })
}

test "--steps works with fences" with scenarios {
  source =
    "buffer seen 1\nbuffer spare 8\nif r1 == 0 goto empty\nu8[seen + 1] = r1\nempty:\nreject\n"
  printed = """
    seed: 1
    runs: 20000
    fences: on
    steps: 5000
    tests: 1, with 0 bytes in all
    branches: 1 of 2
      line 3 falls through in no test
    failures: 1
      failures/line-4-bad-store-seen: a store was outside seen (offset 1, width 1, size 1) at line 4: u8[seen + 1] = r1

    """
  scenarios.run(main, autostart: false, files: [("p.asm", source)], () => {
    expect run_command("find p.asm --steps 5000 --fence --runs 20000 --out out")
      == CommandResult { exit_code: 1, stdout: printed }
  })
}

test "--steps is refused by name, unless it's from 1 to 4294967295 and given to find"
    with scenarios {
  with_files(() => {
    wrong = ["0", "-1", "4294967296", "99999999999999999999", "1.5", "1,000", "ten", ""]
    for command in wrong.map(n => "find p.asm --out out --steps {n}")
        + ["run p.asm bang --steps 5"] {
      refusal = run_command(command)
      expect refusal.exit_code == 2 and refusal.stdout == "" and refusal.stderr.contains("--steps")
    }
  })
}

test "run names each way that an input can fail" with scenarios {
  source = """
    r2 = u8[r0]
    if r2 == 'd' goto divide
    if r2 == 'c' goto deeper
    if r2 == 'r' goto leave
    if r2 == 's' goto store
    r3 = 0 - 1
    r3 = r3 + 2
    r4 = r3 << 32
    check r4 < r3
    r5 = u16[r0]
    check r5 == 'ok'
    accept
    divide:
    r3 = r1 - 1
    r3 = r2 % r3
    reject
    deeper:
    call deeper
    leave:
    return
    store:
    u8[r0] = 1
    accept
    """
  printed = """
    in/c: calls were nested too deeply at line 18: call deeper
    in/d: a number was divided by zero at line 15: r3 = r2 % r3
    in/dd: rejected
    in/o: a load was outside the input and the memory at line 10: r5 = u16[r0]
    in/ok: accepted
    in/r: a return had no call at line 20: return
    in/s: a store was outside the memory at line 22: u8[r0] = 1

    """
  scenarios.run(main, autostart: false, files: [("p.asm", source), ("in/sub/skipped", "d")], () => {
    for input in "c d dd o ok r s".words() { scenarios.write_file("in/{input}", input) }
    expect run_command("run p.asm in") == CommandResult { exit_code: 1, stdout: printed }
  })
}

test "find stops at a mistake in the source" with scenarios {
  source = "if r1 == 0 goto done\ngoto nowhere\ndone:\naccept\n"
  scenarios.run(main, autostart: false, files: [("p.asm", source)], () => {
    expect run_command("find p.asm --out out") == trouble("p.asm:2: there's no label nowhere")
  })
}

test "find saves one shrunk sample for each range of hit counts that it needs" with scenarios {
  printed = "seed: 1\nruns: 0\ntests: 3, with 15 bytes in all\nbranches: 2 of 2\nfailures: 0\n"
  scenarios.run(main, autostart: false, files: [("p.asm", byte_counter), ("samples/0", "")], () => {
    for size in [3, 5, 7, 8, 15] { scenarios.write_file("samples/{size}", "a".repeat(size)) }
    expect run_command("find p.asm samples --runs 0 --out out") == CommandResult { stdout: printed }
    expect [1, 2, 3].map(number => read_file("out/tests/000{number}")?.size) == [3, 4, 8]
  })
}

test "find saves one shrunk sample for each bug, and all hangs are one bug" with scenarios {
  source = """
    steps 50
    if r1 == 0 goto done
    r2 = u8[r0]
    check r2 != '!'
    check r2 != '?'
    if r2 == 'a' goto first
    if r2 != 'b' goto done
    if r1 < 3 goto done
    second:
    goto second
    first:
    goto first
    done:
    accept
    """
  printed = """
    seed: 1
    runs: 0
    tests: 1, with 0 bytes in all
    branches: 1 of 10
      line 2 falls through in no test
      line 4 is checked in no test
      line 5 is checked in no test
      line 6 falls through in no test
      line 6 jumps in no test
      line 7 falls through in no test
      line 7 jumps in no test
      line 8 falls through in no test
      line 8 jumps in no test
    failures: 3
      failures/line-4-failed-check: a check failed at line 4: check r2 != '!'
      failures/line-5-failed-check: a check failed at line 5: check r2 != '?'
      failures/line-10-out-of-steps: the parser ran out of steps at line 10: goto second

    """
  files: [(Str, [u8])] = [
    ("p.asm", source),
    ("samples/1", "!!!"),
    ("samples/2", "!!"),
    ("samples/3", "????"),
    ("samples/4", "bbb"),
    ("samples/5", "aaaaa"),
    ("samples/6", ""),
  ]
  scenarios.run(main, autostart: false, files: files, () => {
    expect run_command("find p.asm samples --runs 0 --out out")
      == CommandResult { exit_code: 1, stdout: printed }
    expect read_file("out/failures/line-4-failed-check") == "!"
    expect read_file("out/failures/line-5-failed-check") == "?"
    expect read_file("out/failures/line-10-out-of-steps") == "bbb"
  })
}

test "find gets past two magic numbers with no samples" with scenarios {
  source = """
    if r1 < 8 goto bad
    r2 = u32[r0]
    if r2 != 'RIFF' goto bad
    r2 = u32[r0 + 4]
    if r2 != 0xfeedc0de goto bad
    accept
    bad:
    reject
    """
  printed = "seed: 1\nruns: 200000\ntests: 4, with 24 bytes in all\nbranches: 6 of 6\nfailures: 0\n"
  scenarios.run(main, autostart: false, files: [("p.asm", source)], () => {
    expect run_command("find p.asm --runs 200000 --out out") == CommandResult { stdout: printed }
  })
}

test "find tries --max-size itself within 257 runs" with scenarios {
  printed = """
    seed: 1
    runs: 257
    tests: 1, with 0 bytes in all
    branches: 1 of 1
    failures: 1
      failures/line-1-failed-check: a check failed at line 1: check r1 < 5000

    """
  scenarios.run(main, autostart: false, files: [("p.asm", "check r1 < 5000\naccept\n")], () => {
    expect run_command("find p.asm --max-size 5000 --runs 257 --out out")
      == CommandResult { exit_code: 1, stdout: printed }
  })
}
