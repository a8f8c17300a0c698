// The command line and the files. The other modules only compute.
import cli
import io
import printf
import system
import ./assembler
import ./machine
import ./program { Program }
import ./report

const exit_parser_failed: u8 = 1
const exit_trouble: u8 = 2

// Finds test inputs for a parser, by running it on a simulated machine.
type Command =
  | run(parser: cli.File, inputs: Inputs)  // run each input on a fresh machine

type Inputs = List<cli.File> where it.size > 0

Command is cli.Cli

// Something that stops the command, as opposed to a failure of the parser.
data Trouble { message: Text }

data InputFile { name: Text, bytes: List<u8> }

fn main() -> u8 {
  command = cli.read<Command>("burrow") catch error { return cli.report(error) }
  has_failures = perform(command) catch error {
    message = match error {
      Trouble(trouble) => trouble.message
      io.Error(file_error) => file_error.unquoted()
    }

    return io.report(exit_trouble, "burrow: {system.unquoted_line(message)}")
  }

  if has_failures { exit_parser_failed } else { 0 }
}

// Returns whether any input made the parser fail.
fn perform(command: Command) -> Bool {
  match command {
    :run(parser, inputs) => replay(read_parser(parser), read_inputs(inputs))
  }
}

fn replay(parser: Frozen<Program>, inputs: [InputFile]) -> Bool {
  var has_failures = false
  for input in inputs {
    outcome = machine.run_fresh(parser, input.bytes)
    if outcome is :failed(_) { has_failures = true }
    Console.print(
      printf.replace_control_chars("{input.name}: {report.describe(parser.value, outcome)}")
    )
  }

  has_failures
}

fn read_parser(file: cli.File) -> Frozen<Program> {
  source = io.read_text(file.path())
  parser = assembler.assemble(source) catch error {
    fail Trouble { message: "{file.text()}:{error.line}: {error.message}" }
  }

  Frozen.of(parser)
}

// A folder stands for the files that are directly inside it.
fn read_inputs(files: [cli.File]) -> List<InputFile> {
  var inputs = List<InputFile>()
  for file in files {
    path = file.path()
    if not is_folder(path) {
      inputs.push(InputFile { name: file.text(), bytes: io.read(path, machine.max_input_size) })
      continue
    }

    for name in io.list_names(path) {
      inner: Path = "{path}/{name}"
      if is_folder(inner) { continue }
      inputs.push(InputFile {
        name: "{file.text().trim_suffix("/")}/{name}",
        bytes: io.read(inner, machine.max_input_size),
      })
    }
  }

  inputs
}

fn is_folder(path: Path) -> Bool { io.stat(path)?.kind == :folder }
