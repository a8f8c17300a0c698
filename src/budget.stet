// How the search divides its work, and where it limits it. Work is counted and not timed, so that a
// seed always gives the same. Its unit is a step of the parser, which takes one to four
// nanoseconds. Changing a number here changes what a seed gives, except where it says otherwise.

// A turn is what one core does at a time, and a round's finds are considered together.
pub const runs_per_parent = 64
pub const runs_per_turn = 256
pub const turns_per_round = 16

// A schedule ends after this many rounds, or with the round in which its turns have taken this many
// steps, since a round's finds have to wait for any turns that were begun after it. These two make
// no difference to what's found.
pub const rounds_per_schedule = 16
pub const steps_per_schedule = 20_000_000

// A turn gives up its other lengths once the runs after the first have taken this many steps.
pub const steps_for_lengths = 1 << 17

// The large tests divide this many steps for each run of the search, to pay for their children.
pub const large_steps_per_run = 256

// Once shrinking an input has taken this much work, it stays as it is by then.
pub const work_for_shrinking = 750_000_000

// So many bytes count as a step. Both are rough. A cut's bytes are only copied, but a child's are
// then moved and searched by its mutations too, so they count for more.
pub const child_bytes_per_step = 8
pub const cut_bytes_per_step = 16

// While shrinking, a step counts once more for each this much memory that its run writes to, since
// its loads and stores may miss the caches.
pub const slow_memory_size = 4 << 20

// Tracing takes about this many times as long as running.
pub const trace_cost = 10
