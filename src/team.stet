// Runs a search on threads of its own. A run can take minutes and can't be interrupted, so nothing
// that has to be prompt waits for one. Each finished round is posted on a board, where any other
// thread can read the results so far.
import cores
import tasks
import ./budget { runs_per_turn }
import ./schedule { Schedule, Turn }
import ./search { Results, Search }

// What a thread can be started for. The leader plans the turns and considers what they find, and
// the helpers play them alongside it. The last two jobs are the command's.
pub type Job = lead | help(Frozen<Search>, allowed: Size) | await_signal | show_progress

pub locked port Threads = cores.Crew<Job>

pub locked port Board = Notices {
  finish_reading,
  has_read,
  results,
  post,
  close,
  is_closed,
  begin_schedule,
  next_turn,
  join,
  leave,
  has_helpers,
  end_schedule,
}

const max_spin = 1ms

const stage_ended = tasks.Notify.new()
const helpers_left = tasks.Notify.new()

// No method may take long, since it holds the lock.
pub type Notices {
  is_read: Bool = false,  // Whether the parser and the samples have been read.
  posted: Frozen<Results>? = none,
  quiet_runs: Size = 0,  // They're in the finished rounds since then, which found nothing.
  closed: Bool = false,
  schedule: Schedule? = none,
  allowed: Size = 0,  // How many runs the schedule may make.
  helpers: Size = 0,
}

pub fn Notices.new() -> Notices { Notices {} }

// Searches until there have been `max_runs` or the board is closed, and leaves it closed.
pub fn lead(take ready: Search, max_runs: Size) {
  var search = Frozen.of(ready)
  search.edit_value(own => Board.post(edit own))
  while search.runs < max_runs and not Board.is_closed() {
    (allowed, scout_count) = (max_runs - search.runs, search.scout_count())
    Board.begin_schedule(search.edit_value(own => own.plan(allowed)), allowed)
    for _ in 1..scout_count {
      Board.join()
      if not Threads.start(:help(search, allowed)) { Board.leave() }
    }

    play_turns(search, allowed)
    wait_for_helpers()
    harvest = Board.end_schedule().finish()
    search.edit_value(own => own.gather(harvest, allowed))
    search.edit_value(own => Board.post(edit own))
  }

  Board.close()
}

// They usually leave within a turn, and waking from a sleep would add a good part of another.
fn wait_for_helpers() {
  start = Clock.monotonic()
  while Board.has_helpers() and Clock.monotonic() - start < max_spin {}
  _ = helpers_left.wait_until(forever, () => not Board.has_helpers())
}

// It lets go of the search before it leaves, or the leader would have to copy that to change it.
pub fn help(take search: Frozen<Search>, allowed: Size) {
  play_turns(search, allowed)
  Board.leave()
}

fn play_turns(take search: Frozen<Search>, allowed: Size) {
  var played: Turn? = none
  while Board.next_turn(played.take()) is some(turn) { played = search.play(turn, allowed) }
}

// Waits until the parser and the samples have been read. Returns false if the board is closed
// first.
pub fn wait_for_reading() -> Bool {
  _ = stage_ended.wait_until(forever, () => Board.has_read() or Board.is_closed())
  Board.has_read()
}

// Waits until the board is closed. Returns none if that was before the samples were ready.
pub fn final_results() -> Results? {
  _ = stage_ended.wait_until(forever, () => Board.is_closed())
  Board.results()
}

fn Notices.finish_reading(edit self) {
  @is_read = true
  stage_ended.wake_all()
}

fn Notices.has_read(self) -> Bool { @is_read }

// They're what a search with that many runs gives.
fn Notices.results(self) -> Results? { @posted.map(posted => posted.after_quiet_runs(@quiet_runs)) }

fn Notices.post(edit self, edit search: Search) {
  if @closed { return }
  @posted = none  // Otherwise the search would have to copy them.
  @posted = search.results()
  @quiet_runs = 0
}

// The results don't change after this.
fn Notices.close(edit self) {
  @closed = true
  stage_ended.wake_all()
}

fn Notices.is_closed(self) -> Bool { @closed }

fn Notices.begin_schedule(edit self, take schedule: Schedule, allowed: Size) {
  (@schedule, @allowed) = (schedule, allowed)
}

// Hands in the turn that a thread has played, if any, and gives it another if there is one.
fn Notices.next_turn(edit self, take played: Turn?) -> Turn? {
  edit schedule = @schedule else panic("a schedule lasts until its helpers have left")
  if take played is some(turn) { schedule.finish_turn(turn) }
  if not @closed {
    @quiet_runs = min(@allowed, schedule.quiet_turns() * runs_per_turn)
  }

  schedule.start_turn()
}

fn Notices.join(edit self) { @helpers += 1 }

fn Notices.leave(edit self) {
  @helpers -= 1
  if @helpers == 0 { helpers_left.wake_all() }
}

fn Notices.has_helpers(self) -> Bool { @helpers > 0 }

fn Notices.end_schedule(edit self) -> Schedule {
  require @helpers == 0

  @schedule.take() else panic("the leader began one")
}
