// Puts results into words.
import ./machine { Failure, Outcome }
import ./program { Program }

pub fn describe(parser: Program, outcome: Outcome) -> Text {
  match outcome {
    :accepted => "accepted"
    :rejected => "rejected"
    :failed(failure) => describe_failure(parser, failure)
  }
}

fn describe_failure(parser: Program, failure: Failure) -> Text {
  line = parser.source[failure.instruction]
  "{failure.fault.description} at line {line.number}: {line.text}"
}
