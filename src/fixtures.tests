// The setup that several modules' tests share.
import ./assembler
import ./code
import ./program { Program }
import ./runner { Runner }
import ./search { Search }

pub fn parser_for(source: Str, is_fenced: Bool = false) -> Frozen<Program> {
  Frozen.of(assembler.assemble(source, is_fenced))
}

pub fn runner_on(parser: Frozen<Program>) -> Runner { Runner(parser, code.translate(parser.value)) }

pub fn runner_for(source: Str) -> Runner { runner_on(parser_for(source)) }

// Searches until it has made so many runs in all. It has no threads, and plays one turn at a time.
pub fn search_until(edit search: Search, runs: Size) {
  while search.runs < runs {
    allowed = runs - search.runs
    var planned = search.plan(allowed)
    while planned.start_turn() is some(turn) { planned.finish_turn(search.play(turn, allowed)) }
    search.gather(planned.finish(), allowed)
  }
}

// It has branches for eight values of a hash of four bytes. Borrowing doesn't help to guess those,
// so its finds are several rounds apart.
pub fn guessing_source() -> Text {
  guesses = List.filled_by(8, number => "if r2 == {100 + number} goto done").join("\n")
  "r2 = u32[r0]\nr2 = r2 * 0x9e3779b1\nr2 = r2 >> 18\n{guesses}\ndone:\naccept"
}
