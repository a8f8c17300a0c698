// The setup that several modules' tests share.
import ./assembler
import ./code
import ./program { Program }
import ./runner { Runner }

pub fn parser_for(source: Str, is_fenced: Bool = false) -> Frozen<Program> {
  Frozen.of(assembler.assemble(source, is_fenced))
}

pub fn runner_on(parser: Frozen<Program>) -> Runner { Runner(parser, code.translate(parser.value)) }

pub fn runner_for(source: Str) -> Runner { runner_on(parser_for(source)) }
