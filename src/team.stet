// Runs a search on threads of its own. A run can take minutes and can't be interrupted, so nothing
// that has to be prompt waits for one. Each finished round is posted on a board, where any other
// thread can read the results so far.
import cores
import tasks
import ./schedule { Schedule, Turn }
import ./search { Results, Search, runs_per_turn }

// What a thread can be started for. The helpers play turns alongside the leader.
pub type Job = lead | help(Frozen<Search>, allowed: Size)

pub locked port Threads = cores.Crew<Job>

pub locked port Board = Notices {
  results,
  post,
  close,
  is_closed,
  begin_schedule,
  next_turn,
  join,
  leave,
  end_schedule,
}

const board_closed = tasks.Notify.new()
const helpers_left = tasks.Notify.new()

// No method may take long, since it holds the lock.
pub type Notices {
  posted: Results? = none,
  quiet_runs: Size = 0,  // They're in the finished rounds since then, which found nothing.
  closed: Bool = false,
  schedule: Schedule? = none,
  allowed: Size = 0,  // How many runs the schedule may make.
  helpers: Size = 0,
}

pub fn Notices.new() -> Notices { Notices {} }

// Searches until there have been `max_runs` or the board is closed, and leaves it closed.
pub fn lead(take ready: Search, max_runs: Size) {
  var search = Frozen.of(ready)
  Board.post(search.value)
  while search.runs < max_runs and not Board.is_closed() {
    (allowed, scout_count) = (max_runs - search.runs, search.scout_count())
    Board.begin_schedule(search.edit_value(own => own.plan(allowed)), allowed)
    for _ in 1..scout_count {
      Board.join()
      if not Threads.start(:help(search, allowed)) { Board.leave() }
    }

    play_turns(search, allowed)
    :ok(played) = helpers_left.wait_for_item(() => Board.end_schedule()) else break
    harvest = played.finish()
    search.edit_value(own => own.gather(harvest, allowed))
    Board.post(search.value)
  }

  Board.close()
}

// It lets go of the search before it leaves, or the leader would have to copy that to change it.
pub fn help(take search: Frozen<Search>, allowed: Size) {
  play_turns(search, allowed)
  Board.leave()
}

fn play_turns(take search: Frozen<Search>, allowed: Size) {
  var played: Turn? = none
  while Board.next_turn(played.take()) is some(turn) { played = search.play(turn, allowed) }
}

// Waits until the board is closed. Returns none if that was before the samples were ready.
pub fn final_results() -> Results? {
  _ = board_closed.wait_until(forever, () => Board.is_closed())
  Board.results()
}

// They're what a search with that many runs gives.
fn Notices.results(self) -> Results? { @posted.map(posted => posted.after_quiet_runs(@quiet_runs)) }

fn Notices.post(edit self, search: Search) {
  if @closed { return }
  if edit @posted is some(posted) { posted.catch_up(search) } else { @posted = search.results() }
  @quiet_runs = 0
}

// The results don't change after this.
fn Notices.close(edit self) {
  @closed = true
  board_closed.wake_all()
}

fn Notices.is_closed(self) -> Bool { @closed }

fn Notices.begin_schedule(edit self, take schedule: Schedule, allowed: Size) {
  (@schedule, @allowed) = (schedule, allowed)
}

// Hands in the turn that a thread has played, if any, and gives it another if there is one.
fn Notices.next_turn(edit self, take played: Turn?) -> Turn? {
  edit schedule = @schedule else panic("a schedule lasts until its helpers have left")
  if take played is some(turn) { schedule.finish_turn(turn) }
  if not @closed {
    @quiet_runs = min(@allowed, schedule.quiet_turns() * runs_per_turn)
  }

  schedule.start_turn()
}

fn Notices.join(edit self) { @helpers += 1 }

fn Notices.leave(edit self) {
  @helpers -= 1
  if @helpers == 0 { helpers_left.wake_all() }
}

fn Notices.end_schedule(edit self) -> Schedule? {
  if @helpers == 0 { @schedule.take() } else { none }
}
