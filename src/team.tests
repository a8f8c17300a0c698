import sim
import ./fixtures { guessing_source, parser_for, search_until }

// Its first five rounds find nothing, and the next three find two tests.
fn guessing_search(scouts: Size) -> Search {
  Search(parser_for(guessing_source()), [[1, 2, 3, 4]], 1, 4, scouts)
}

// Returns each of the results that the board showed. It's closed once they have `enough` runs.
fn watched(scouts: Size, max_runs: Size, enough: Size) -> List<Results> {
  with Threads = cores.Crew<Job>.new(), Board = Notices() {
    seen = cores.with_threads(
      Threads,
      () => {
        expect Threads.start(:lead)
        watch(enough)
      },
      job => match job {
        :lead => lead(guessing_search(scouts), max_runs)
        :help(search, allowed) => help(search, allowed)
        else => panic("only the command starts that")
      },
    )

    // Whatever the threads finished after it was closed doesn't count.
    expect final_results() == seen.last()
    seen
  }
}

fn watch(enough: Size) -> List<Results> {
  var seen = List<Results>()
  loop {
    is_last = Board.is_closed()
    if Board.results() is some(results) and seen.last() != results {
      seen.push(results)
      if results.runs >= enough { Board.close() }
    }

    if is_last { return seen }
    _ = tasks.sleep(0s)
  }
}

fn unstopped(runs: Size) -> Results {
  var search = guessing_search(1)
  search_until(edit search, runs)
  search.results().value
}

fn expect_whole_rounds(max_runs: Size, enough: Size) {
  simulate(only: [], () => {
    seen = watched(3, max_runs, enough)
    expect seen.last() is some(last) and last.runs >= min(enough, max_runs)
    for results in seen {
      expect results.runs % 4096 == 0 or results.runs == max_runs
      expect results == unstopped(results.runs)
    }
  })
}

test "whenever it's read or closed, the board has what a search with that many runs gives" {
  expect_whole_rounds(8 * 4096 - 10, enough: each(1, 8 * 4096))
}

// These are short enough to be tried in many orders.
test "the board has what a search with that many runs gives, with fewer turns than threads" {
  expect_whole_rounds(each(0, 1, 257), enough: each(0, 4096))
}
