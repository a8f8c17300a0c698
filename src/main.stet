// The command line, the files and the signals.
import cli
import cores
import error
import file_details
import file_trees { TreeWriter }
import io
import printf
import sockets
import system
import tasks
import ./assembler
import ./machine
import ./program { Program }
import ./report
import ./search { Results, Search }
import ./team { Board, Job, Threads }

const exit_parser_failed: u8 = 1
const exit_trouble: u8 = 2
const exit_pipe_closed: u8 = 141  // As a shell reports SIGPIPE.
const progress_interval = 5s

// Finds test inputs for a parser, by running it on a simulated machine.
type Command =
  | find(parser: cli.File, samples: List<cli.File>, FindOptions)  // search for tests and failures
  | run(parser: cli.File, inputs: Inputs, RunOptions)  // run each input on a fresh machine

type Inputs = List<cli.File> where it.size > 0

type InputSize = Int where 0 <= it <= machine.max_input_size
type Steps = Int where 1 <= it <= 4_294_967_295

data FindOptions {
  out: cli.File,               // a new folder for the results
  seed: u64 = 1,               // the same seed gives the same results
  runs: Size = 10_000_000,     // how many mutated inputs to try
  max_size: InputSize = 1024,  // don't grow an input beyond N bytes
  steps: Steps?,               // cut a mutated input off after N steps
  fence: Bool,                 // fail a load or a store that runs off its buffer or data
}

data RunOptions {
  fence: Bool,  // fail a load or a store that runs off its buffer or data
}

Command is cli.Cli
RunOptions is cli.Cli
FindOptions is cli.Cli { out as "-o --out FOLDER" }

// Something that stops the command, as opposed to a failure of the parser.
data Trouble { message: Text }

data InputFile { name: Text, bytes: List<u8> }

// It writes only its new folder, and that never takes the place of one with files in it.
claim never uses files except [
  io.read,
  io.read_text,
  io.stat,
  io.list_names,
  io.Folder.open_to_read,
  io.Folder.stat,
  file_details.metadata,
  file_details.link_target,
  file_trees.save_tree_with,
  TreeWriter.add_folder,
  TreeWriter.add_file,
]

claim before file_trees.save_tree_with(_, options, _) { not options.replace_target }

fn main() -> u8 {
  command = cli.read<Command>("burrow") catch problem { return cli.report(problem) }
  match command {
    :find(parser, samples, options) => find(parser, samples, options)
    :run(parser, inputs, options) =>
      or_quit(() => replay(read_parser(parser, options.fence), read_inputs(inputs)))
  }
}

fn exit_code(has_failures: Bool) -> u8 {
  if has_failures { exit_parser_failed } else { 0 }
}

// Trouble in the work ends the command, whichever thread it's on.
fn or_quit<T>(work: fn() -> T fails Trouble | io.Error) -> T {
  work() catch problem {
    message = match problem {
      Trouble(trouble) => trouble.message
      io.Error(file_error) if file_error.reason == :closed => tasks.quit(exit_pipe_closed)
      io.Error(file_error) => file_error.unquoted()
    }

    tasks.quit(io.report(exit_trouble, "burrow: {system.unquoted_line(message)}"))
  }
}

// All that may be slow is left to other threads, so that this one is free to save at any time. It
// then quits, since returning would wait for them.
fn find(parser: cli.File, samples: [cli.File], options: FindOptions) -> never {
  sockets.receive_signals([:int, :term, :hup], signals => {
    with Threads = cores.Crew<Job>.new(), Board = team.Notices() {
      cores.with_threads(
        Threads,
        () => tasks.quit(or_quit(() => start_and_save(options))),
        job => match job {
          :lead => or_quit(() => lead(parser, samples, options))
          :help(search, allowed) => team.help(search, allowed)
          :await_signal => if signals.next() is not none { Board.close() }
          :show_progress => show_progress()
        },
      )
    }
  })

  panic("it has quit")
}

fn show_progress() {
  while tasks.sleep(progress_interval) is :woke { io.print_error(report.progress(Board.results())) }
}

fn lead(parser_file: cli.File, sample_files: [cli.File], options: FindOptions) {
  (parser, samples) = (read_parser(parser_file, options.fence), read_inputs(sample_files))
  Board.finish_reading()
  search = Search(
    parser,
    samples.map(sample => sample.bytes),
    options.seed,
    options.max_size,
    cores.count(),
    options.steps.map(steps => u32(steps)),
  )
  team.lead(search, options.runs)
}

// The folder appears whole or not at all, and never replaces one that has anything in it.
fn start_and_save(options: FindOptions) -> u8 {
  if not (Threads.start(:await_signal) and Threads.start(:show_progress) and Threads.start(:lead)) {
    fail Trouble { message: "can't start a thread" }
  }

  too_soon = Trouble { message: "stopped before the samples were ready" }
  if not team.wait_for_reading() { fail too_soon }

  tree_options = system.TreeOptions {
    max_total_bytes: Size.largest(),
    max_entries: Size.largest(),
    mode: 0o666,
    allow_empty_target: true,
  }

  var summary = "", has_failures = false, has_dropped_slow = false

  // The wait is inside the save, so that a folder that can't be made is refused at once.
  file_trees.save_tree_with(options.out.path(), tree_options, (edit tree) => {
    results = (team.final_results() else fail too_soon).compacted()
    summary = report.summary(results.parser.value, results)
    has_failures = not results.failures.is_empty()
    has_dropped_slow = results.has_dropped_slow
    save(edit tree, results.parser.value, results, summary)
  }) catch error.Error(problem) {
    fail out_trouble(options.out, problem)
  }

  if has_dropped_slow { io.print_error("burrow: {report.steps_warning}") }
  print(summary.lines())
  exit_code(has_failures)
}

// The library gives one error for anything that's in the way, though an empty folder isn't.
fn out_trouble(out: cli.File, problem: error.Error) -> Trouble {
  is_full = problem.code == "exists" and is_full_folder(out.path())
  Trouble {
    message: "can't make {out.text()}: {if is_full { "it isn't empty" } else { "{problem}" }}",
  }
}

// It only chooses a message, so a folder that can't be looked into doesn't count.
fn is_full_folder(path: Path) -> Bool {
  (own_kind(path) == :folder and not io.list_names(path).is_empty()) catch _ { false }
}

fn save(edit tree: TreeWriter, parser: Program, results: Results, summary: Str) {
  tests = results.collection.cases[..]
  tree.add_folder("tests")
  for index, case in tests {
    tree.add_file(report.test_name(index, tests.size), add => add(case.input))
  }

  tree.add_folder("failures")
  for case in results.failures {
    tree.add_file(report.failure_name(parser, case.failure), add => add(case.input))
  }

  tree.add_file("report.txt", add => add(summary))
}

fn replay(parser: Frozen<Program>, inputs: [InputFile]) -> u8 {
  var has_failures = false
  for input in inputs {
    outcome = machine.run_fresh(parser, input.bytes)
    if outcome is :failed(_) { has_failures = true }
    print(["{input.name}: {report.describe(parser.value, outcome)}"])
  }

  exit_code(has_failures)
}

fn read_parser(file: cli.File, is_fenced: Bool) -> Frozen<Program> {
  source = io.read_text(file.path())
  parser = assembler.assemble(source, is_fenced) catch mistake {
    fail Trouble { message: "{file.text()}:{mistake.line}: {mistake.message}" }
  }

  Frozen.of(parser)
}

// A folder stands for the files that are directly inside it.
fn read_inputs(files: [cli.File]) -> List<InputFile> {
  var inputs = List<InputFile>()
  for file in files {
    path = file.path()
    if not is_folder(path) {
      inputs.push(InputFile { name: file.text(), bytes: io.read(path, machine.max_input_size) })
      continue
    }

    for name in io.list_names(path) {
      inner: Path = "{path}/{name}"
      shown = "{file.text().trim_suffix("/")}/{name}"
      is_subfolder = is_folder(inner) catch problem {
        if problem.reason != :denied or not leads_out(path, name) { fail problem }
        advice = "you can give its target as an argument"
        fail Trouble { message: "{shown}: it's a link that leads out of the folder, but {advice}" }
      }

      if is_subfolder { continue }
      inputs.push(InputFile { name: shown, bytes: io.read(inner, machine.max_input_size) })
    }
  }

  inputs
}

// Looking at this entry was denied. If it's a link, then it leads out of the folder, or else into a
// subfolder that the user can't enter.
fn leads_out(folder: Path, name: Str) -> Bool {
  entry: Path = "{folder}/{name}"
  if own_kind(entry) != :link { return false }
  target = system.decode_file_name(file_details.link_target(entry))
  _ = io.Folder.open_to_read(folder).stat(target) catch problem { return problem.reason != :denied }
  true
}

fn is_folder(path: Path) -> Bool { io.stat(path)?.kind == :folder }

// It doesn't follow a link.
fn own_kind(path: Path) -> system.FileKind? { file_details.metadata(path, follow: false)?.kind }

// A line may hold a file's name or some of the parser's source.
fn print(lines: [Str]) {
  var text = ""
  for line in lines { text.add("{printf.replace_control_chars(line)}\n") }
  io.write_stdout(text)
}
