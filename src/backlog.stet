// How far behind the desk is with the terminals' lines. An agent isn't silent while one of theirs
// waits, whether to be read, to be run or to be saved.
import tasks
import ./cairo
import ./names { Name }

// The desk checks this often that it's keeping up, and is behind once it has missed two checks.
const check_interval = 500ms
const usual_lag = check_interval * 3

// Nothing shows the lines that have yet to be read, and the runtime only wakes some dozens of their
// connections in one turn. This many turns get through all that a full floor may have open.
const turns_to_read_all = 250
const longest_turn = 50ms

const all_answered = tasks.Notify.new()

pub type Lines {
  caught_up_at: MonotonicTime,  // Every line that came before then has been dealt with.
  last_id: Int = 0,
  waiting: Set<Int> = Set(),
  awaited: Set<Int> = Set(),  // those that the check under way is waiting for
  late_answers: Map<Name, Moment> = Map(),
}

pub fn Lines.new() -> Lines { Lines { caught_up_at: Clock.monotonic() } }

pub shared port Backlog = Lines {
  last_caught_up,
  catch_up,
  add,
  remove,
  await_all,
  are_answered,
  add_late_answer,
  take_late_answers,
}

fn Lines.last_caught_up(self) -> MonotonicTime { @caught_up_at }
fn Lines.catch_up(edit self, to: MonotonicTime) { @caught_up_at = to }

fn Lines.add(edit self) -> Int {
  @last_id += 1
  @waiting.add(@last_id)
  @last_id
}

fn Lines.remove(edit self, id: Int) {
  @waiting.swap_remove(id)
  @awaited.swap_remove(id)
  if @are_answered() { all_answered.wake_all() }
}

fn Lines.await_all(edit self) { @awaited = @waiting }
fn Lines.are_answered(self) -> Bool { @awaited.is_empty() }

fn Lines.add_late_answer(edit self, name: Name, at: Moment) { @late_answers[name] = at }
fn Lines.take_late_answers(edit self) -> Map<Name, Moment> { replace(edit @late_answers, Map()) }

// How long a line may have been waiting. It's none if the desk is keeping up.
pub fn lag_since(caught_up_at: MonotonicTime) -> Duration? {
  lag = Clock.monotonic() - caught_up_at
  if lag > usual_lag { lag } else { none }
}

// A line that has been read. It counts as answered once this is dropped.
pub unique type Wait { id: Int, name: Name } cleanup end_wait(id, name)

pub fn Wait.new(name: Name) -> Wait { Wait { id: Backlog.add(), name } }

fn end_wait(id: Int, name: Name) {
  note_answer(name)
  Backlog.remove(id)
}

pub fn note_answer(name: Name) {
  if lag_since(Backlog.last_caught_up()) is not none {
    Backlog.add_late_answer(name, cairo.to_second(Clock.now()))
  }
}

// Checks on the desk until it's canceled. The desk has only caught up once `save` has been given
// the time of each agent's latest late answer.
pub fn watch(save: fn(Map<Name, Moment>)) {
  loop {
    began = Clock.monotonic()
    if not let_lines_in() { return }

    Backlog.await_all()
    if not all_answered.wait_until(forever, () => Backlog.are_answered()) { return }

    late_answers = Backlog.take_late_answers()
    if not late_answers.is_empty() { save(late_answers) }
    Backlog.catch_up(began)
  }
}

// Waits until the lines that have come so far have been read. Returns false if it's canceled.
fn let_lines_in() -> Bool {
  lag = lag_since(Backlog.last_caught_up()) else return tasks.sleep(check_interval) is :woke

  // On an idle desk this takes a quarter of the lag at most, so the lag soon shrinks to nothing.
  turn = min(lag / (4 * turns_to_read_all), longest_turn)
  for _ in 0..turns_to_read_all {
    if tasks.sleep(turn) is not :woke { return false }
  }

  true
}
