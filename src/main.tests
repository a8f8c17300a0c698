// These tests run the real main on a simulated machine.
import server/scenarios { CommandResult, run_command }

const parser = """
  if r1 == 0 goto bad
  r2 = u8[r0]
  check r2 != '!'
  accept
  bad:
  reject
  """

fn with_files(scene: fn()) {
  files: [(Str, [u8])] = [
    ("p.asm", parser),
    ("wrong.asm", "accept\ngoto nowhere"),
    ("bang", "!"),
    ("in/a", "a"),
    ("in/empty", ""),
    ("in/deeper/bang", "!"),
  ]
  scenarios.run(main, autostart: false, files: files, scene)
}

fn trouble(message: Str) -> CommandResult {
  CommandResult { exit_code: 2, stderr: "burrow: {message}\n" }
}

test "run says how each input ends" with scenarios {
  with_files(() => {
    expect run_command("run p.asm in/")
      == CommandResult { stdout: "in/a: accepted\nin/empty: rejected\n" }
    expect run_command("run p.asm bang in/a") == CommandResult {
      exit_code: 1,
      stdout: "bang: a check failed at line 3: check r2 != '!'\nin/a: accepted\n",
    }
  })
}

test "a missing file or a mistake in the source stops the command" with scenarios {
  with_files(() => {
    expect run_command("run p.asm x") == trouble("x: no such file or folder")
    expect run_command("run x bang") == trouble("x: no such file or folder")
    expect run_command("run wrong.asm bang") == trouble("wrong.asm:2: there's no label nowhere")
    expect run_command("run p.asm").exit_code == 2
  })
}
