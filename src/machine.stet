// Runs an exercise a step at a time, and pauses whenever it prints.
part evaluation, calls, timers, reactions

import ./conversion { concatenate }
import ./delay { Delay }
import ./display
import ./frame { Frame, Jump, LibraryCall, Step }
import ./garbage { Collector }
import ./heap { Heap, Native }
import ./job { Callbacks, Cause, Job, JobId, Kind, Label, Origin, Skip, State, Turn, Waiter }
import ./object { Object }
import ./operators
import ./parser
import ./promises { Promise, Promises }
import ./queues { Queues, TimerKey }
import ./rope { Builder, Rope }
import ./source { Span }
import ./syntax { Change, Loop, NodeId, Operation, Pattern, Program, Target }
import ./value { Address, Failure, Fault, Outcome, PromiseId, Value, type_error }
import ./waits { Waits }

const library_text: Str = embed "library.js"

// A small exercise never has its garbage collected.
const first_collection = 10_000

// About the size of a cell or a promise.
const bytes_per_thing = 256

pub type Machine {
  // The exercise. Every site is a part of its text.
  pub readonly text: Text,
  program: Frozen<Program>,

  // Its memory.
  heap: Heap,
  globals: Address,
  collect_at: Int = first_collection,

  // What's waiting to run.
  pub readonly queues: Queues<Job>,
  last_job: JobId,  // The one that was made most recently.
  timer_calls: TimerCalls = TimerCalls {},
  last_chain_number: Int = 0,  // That of the timer that fired most recently.

  // Where the run has got to.
  pub readonly running: Running,
  frames: List<Frame>,  // The calls that the running turn is in.
  pub readonly site: Span,
  pub readonly steps_taken: Int = 0,

  // What it has to report.
  output: Deque<Text> = Deque(),  // What the last step printed, until `advance` returns it.
  pub readonly tracing: Tracing,
  failures: Failures = Failures {},
}
  // A throw that nothing caught is never forgotten. Each of these claims leaves out `frame`, which
  // only lends a frame, and its callers answer for what they do with it.
  claim every method except [frame] { extends(@failures.uncaught, old @failures.uncaught) }

  // The clock never goes back.
  claim every method except [frame] { @queues.now_ms >= old @queues.now_ms }

  // A step of an exercise moves it by just the time that it blocks for.
  claim every method except [frame, advance, start_next_job] {
    Queues.pass_time.calls.size <= 1
      and (Queues.pass_time called or @queues.now_ms == old @queues.now_ms)
      and every Queues<Job>.pass_time(_, ms) returned _ {
        @queues.now_ms == old @queues.now_ms + ms
      }
  }

  // No step changes which turn is said to be running, or which timer fired last.
  claim every method except [frame, advance, start_next_job] {
    @running == old @running and @last_chain_number == old @last_chain_number
  }

  // A step only adds to the promise queue, at the back, and what it adds is put down to its turn.
  claim every method except [frame, advance, start_next_job] {
    extends(@queues.ready.items(), old @queues.ready.items())
      and every at in (old @queues.ready.size)..@queues.ready.size {
        @is_queued_now(@queues.ready[at])
      }
  }

  // So is a timer that it sets, which keeps the rule for chains.
  claim every method except [frame, advance, start_next_job] {
    every timer in @queues.timers.entries() {
      (@is_queued_now(timer.value) and @keeps_chain_rule(timer.key, timer.value))
        or any was in old @queues.timers.entries() { identical(was, timer) }
    }
  }

  // New timers can't hold the clock still. This follows from today's rule for chains, but it's what
  // that rule is for. It would fail if the rule and the code were both changed to let that happen.
  claim every method except [frame, advance, start_next_job] {
    every timer in @queues.timers.entries() {
      @lets_time_pass(timer.key, timer.value)
        or any was in old @queues.timers.entries() { identical(was, timer) }
    }
  }

  // No step changes the outcome of a promise that has settled.
  claim every method except [frame, advance, collect_garbage] {
    every id, was in old @heap.promises.by_id {
      if was.outcome is not none {
        @heap.promises.by_id.get(id) is some(now) and identical(now.outcome, was.outcome)
      }
    }
  }

  // No wait is kept for a promise that has settled.
  claim every method except [frame] {
    every id, _ in @tracing.waits.by_promise {
      if @has_settled(id) {
        (old @tracing.waits.by_promise).has(id) and (old self).has_settled(id)
      }
    }
  }

  // Until then, none is forgotten, even if its promise is freed.
  claim every method except [frame, advance] {
    every id, was in old @tracing.waits.by_promise {
      @has_settled(id) or (@tracing.waits.by_promise.get(id) is some(now) and extends(now, was))
    }
  }

spec fn Machine.has_settled(self, id: PromiseId) -> Bool {
  @heap.promises.by_id.get(id) is some(promise) and promise.outcome is not none
}

spec fn extends<T: Exact>(now: [T], was: [T]) -> Bool {
  was.size <= now.size and identical(now[..was.size], was)
}

spec fn Machine.is_queued_now(self, job: Job) -> Bool {
  job.origin.during == @running.turn and job.origin.time_ms == @queues.now_ms
}

// A new 0 ms timer is numbered after the timer that fired last, and waits 4 ms from number 6 on.
// Any other waits as long as it asked to, and is in no chain.
spec fn Machine.keeps_chain_rule(self, key: TimerKey, job: Job) -> Bool {
  (:timer_set(delay) | :interval_repeats(delay)) = job.origin.cause else return false
  wait_ms = key.due_ms - @queues.now_ms
  if delay.asked_ms > 0 { return wait_ms == delay.asked_ms and delay.chain_number == 0 }
  delay.chain_number == @last_chain_number + 1
    and wait_ms == (if delay.chain_number <= 5 { 0 } else { 4 })
}

// A new timer is due later than now, or else its number is nearer to a fixed limit than that of the
// timer that fired last. So timers can't go on setting one another at the same instant.
spec fn Machine.lets_time_pass(self, key: TimerKey, job: Job) -> Bool {
  (:timer_set(delay) | :interval_repeats(delay)) = job.origin.cause else return false
  key.due_ms > @queues.now_ms or @last_chain_number < delay.chain_number <= 5
}

// The turn that's running, or that ran last.
pub data Running {
  turn: Turn,
  origin: Origin?,  // The main script was never in a queue.
}

// What only a traced run keeps.
pub data Tracing {
  is_on: Bool,
  notes: Deque<Note> = Deque(),  // What the last step did, after any printing.
  waits: Waits = Waits.new(),
}

// A rejection is kept by its promise, and not here.
type Failures {
  count: Int = 0,                // How many there have been, handled or not.
  uncaught: List<Failure> = [],  // Throws that ended a job.
}

pub type Event = printed(line: Text) | noted(Note) | paused | finished

// What only a traced run reports. A turn has taken no step when it's said to have started, and the
// next is still in its queue when it's said to have ended.
pub type Note =
  | turn_started
  | waited(Span)
  | blocked(ms: Size, call: Span)
  | cleared(timer: Span)
  | ignored(late_call: Span)
  | turn_ended

// `promise_site` is the code that made the rejected promise, or none for a throw that ended a job.
pub data Unhandled { failure: Failure, promise_site: Span? }

spec fn Unhandled.is_throw(self, thrown: Failure) -> Bool {
  identical(@failure, thrown) and @promise_site is none
}

spec fn Unhandled.is_rejection_of(self, promise: Promise<Waiter>) -> Bool {
  promise.outcome is some(:rejected(failure))
    and identical(@failure, failure)
    and @promise_site == promise.site
}

pub fn Machine.new(text: Str, is_traced: Bool = false) -> Machine {
  (library, library_functions) = parser.parse_library(library_text) catch _ {
    panic("the library is well formed")
  }

  var heap = Heap.new()
  globals = heap.add_scope(Map(), none)
  for native in Native.all {
    function = heap.add_function(:native(native))
    heap.define_built_in(globals, native.spelling, function)
  }

  for name, node in library_functions {
    function = heap.add_function(:closure(node, globals))
    heap.define_built_in(globals, name, function)
  }

  built_in = library_functions.keys()
    + Native.all.filter(native => not native.is_library_only()).map(native => "{native.spelling}")
  (program, script) = parser.parse(text, library, built_in)
  site = program.nodes[script].site
  frames: List<Frame> = [Frame { steps: [:start(script)], scope: globals }]
  turn = Turn { number: 1, job: JobId { serial: 0 }, label: Label { kind: :script, site } }
  var machine = Machine {
    text,
    program: Frozen.of(program),
    heap,
    globals,
    queues: Queues.new(),
    last_job: turn.job,
    running: Running { turn, origin: none },
    frames,
    site,
    tracing: Tracing { is_on: is_traced },
  }

  machine.note(:turn_started)
  machine
}

// Runs until the exercise prints or ends, or there's a note, or it has taken `pause_at` steps in
// all. Fails if it reaches something that the language leaves out.
pub fn Machine.advance(edit self, pause_at: Int? = none) -> Event {
  claim never uses Queues.take_next except [Machine.start_next_job]
  claim never uses Queues.pass_time except [Machine.block]

  // Nothing settles a promise without waking its waiters, or takes a timer out unasked.
  claim never uses Promises.settle except [Machine.settle]
  claim never uses Queues.cancel_timer except [Machine.clear_timer]

  // The run ends only when nothing is running or queued, and every line and note has been returned.
  claim if succeeds and result is :finished {
    @frames.is_empty()
      and @output.is_empty()
      and @tracing.notes.is_empty()
      and @queues.ready.is_empty()
      and @queues.timers.entries().is_empty()
  }

  loop {
    if @output.pop_front() is some(line) { return :printed(line) }
    if @tracing.notes.pop_front() is some(note) { return :noted(note) }
    if @frames.is_empty() {
      if not @start_next_job() { return :finished }
      continue
    }

    if @steps_taken == pause_at { return :paused }
    @steps_taken += 1
    @continue_job()
    if @held() + @heap.new_text_bytes / bytes_per_thing >= @collect_at { @collect_garbage() }
  }
}

// Returns false if both queues are empty.
fn Machine.start_next_job(edit self) -> Bool {
  // Nothing else starts while a function is running.
  proved require @frames.is_empty()

  // The turn that's said to be running is the one that the queues gave out, with its own origin.
  claim last Queues<Job>.take_next returned next and match next {
    some(job) => result
      and @running.turn.job == job.id
      and @running.turn.label == job.label
      and @running.origin == job.origin
      and identical(@frames[..], [job.frame])
    none => not result
  }

  // Turns are numbered in the order that they start, with no gaps.
  claim @running.turn.number == old @running.turn.number + (if result { 1 } else { 0 })

  // Each timer that fires sets the number that a chain goes on from, and nothing else does.
  claim @last_chain_number
    == if result and @running.origin?.cause is some(:timer_set(delay) | :interval_repeats(delay)) {
      delay.chain_number
    } else {
      old @last_chain_number
    }

  job = @queues.take_next() else return false
  turn = Turn { number: @running.turn.number + 1, job: job.id, label: job.label }
  @running = Running { turn, origin: job.origin }
  if job.origin.cause.delay() is some(delay) { @last_chain_number = delay.chain_number }
  @site = job.label.site
  @frames.push(job.frame)
  @note(:turn_started)
  true
}

fn Machine.continue_job(edit self) {
  // No step of an exercise lets another job in.
  claim Queues.take_next never called

  @take_step() catch fault {
    match take fault {
      :error(name, message) => @throw(@heap.add_error(name, Builder(message)))
      :unsupported(feature) => fail source.unsupported(@site, feature)
    }
  }

  if not @frames.is_empty() { return }
  if @running.turn.label.kind is :timer(id) { @finish_timer(id) }
  @note(:turn_ended)
}

fn Machine.note(edit self, note: Note) {
  if @tracing.is_on { @tracing.notes.push_back(note) }
}

// What the turn that has just started carries.
pub fn Machine.carried(self) -> List<Value> { @frame().carried() }

fn Machine.make_job(edit self, label: Label, cause: Cause, take frame: Frame) -> Job {
  @last_job.serial += 1
  origin = Origin { time_ms: @queues.now_ms, during: @running.turn, cause }
  Job { id: @last_job, label, origin, frame }
}

// How many things the run is holding on to.
pub fn Machine.held(self) -> Int {
  @heap.cells.size
    + @heap.promises.by_id.size
    + @queues.ready.size
    + @timer_calls.by_id.size
    + @failures.uncaught.size
}

// Between steps, everything that the exercise can reach is in the machine's own fields.
pub fn Machine.collect_garbage(edit self) {
  claim @heap.promises.is_pruned_from(old @heap.promises)

  var collector = Collector.new()
  collector.keep_cell(@globals)
  for frame in @frames { collector.keep_frame(frame) }
  for job in @queues.ready { collector.keep_frame(job.frame) }

  // A timer's job holds nothing else.
  for _, timer in @timer_calls.by_id { collector.keep_step(timer.on_fire) }
  for failure in @failures.uncaught { collector.keep_value(failure.reason) }
  collector.sweep(edit @heap)

  // The more work this took, the longer until the next one, so collecting takes linear time in all.
  @collect_at = max(first_collection, 2 * @held() + collector.values_seen / 4)
}

// The failures that nothing has handled so far, in the order that they happened.
pub fn Machine.unhandled(self) -> List<Unhandled> {
  // Each throw that ended a job is listed, and so is each rejection that nothing subscribed to.
  claim every failure in @failures.uncaught {
    any each in result { each.is_throw(failure) }
  }

  claim every _, promise in @heap.promises.by_id {
    if promise.outcome is some(:rejected(_)) and not promise.is_handled {
      any each in result { each.is_rejection_of(promise) }
    }
  }

  // Nothing else is, and there are as many entries as failures.
  claim every each in result {
    (any failure in @failures.uncaught { each.is_throw(failure) })
      or any _, promise in @heap.promises.by_id {
        each.is_rejection_of(promise) and not promise.is_handled
      }
  }

  claim result.size
    == @failures.uncaught.size
      + @heap.promises.by_id.count((_, promise) => promise.is_unhandled_failure())

  // The earliest comes first.
  claim every i in 1..result.size { result[i - 1].failure.number <= result[i].failure.number }

  thrown = @failures.uncaught.map(failure => Unhandled { failure, promise_site: none })
  rejected = @heap.promises.unhandled().map(id => {
    promise = @heap.promises.by_id[id]
    some(:rejected(failure)) = promise.outcome else panic("an unhandled promise was rejected")
    Unhandled { failure, promise_site: promise.site }
  })

  (thrown + rejected).sorted_by(each => each.failure.number)
}

pub fn Machine.show(self, shown: Value) -> Text { display.printed(@heap, shown) }

// The same text, in pieces, for a caller that may stop early.
pub fn Machine.write<E>(self, shown: Value, add: fn(Str) fails E) {
  display.write(@heap, shown, add)
}
