// Simulates whole runs for runs.tests. It keeps what really happened, and has the Go writer report
// it.
import random
import ./history { Outcome }
import ./old_writer { Action, OldWriter, Step }
import ./report { Finish }

pub const names: List<Text> = ["A", "AB", "b (1.0s)"]
const printed: List<Text> = ["", "hello", "    indented", "[INFO] ready", "--- PASS: A"]
const logged: List<Text> = ["hello", "--- PASS: A (0.01s)", "=== RUN   A/AB", "!!! CRASH: no"]

// Which lines lose their worker's tag, besides those that a test prints directly.
pub type Tags = kept | some_lost | markers_lost | all_lost

// Attempts are known by their first lines here.
pub data RealAttempt {
  name: Text,
  worker: u8,
  start_is_tagged: Bool,
  outcome: Outcome = :interrupted,
  last_line: Size? = none,
}

pub data RealLine {
  step: Step,
  is_tagged: Bool,
  writer: Size?,
  running: List<Size>,  // The innermost attempt on each worker, just before the line.
  killed: List<Size>,
}

pub type Run {
  pub attempts: Map<Size, RealAttempt> = Map(),
  open: List<Size> = [],
  pub lines: List<RealLine> = [],
}

fn Run.stack(self, worker: u8) -> List<Size> { @open.filter(at => @attempts[at].worker == worker) }

// Skips an action that the runner couldn't take.
fn Run.perform(edit self, worker: u8, action: Action, is_tagged: Bool) {
  stack = @stack(worker)
  running = @open.filter(at => @stack(@attempts[at].worker).last() == at)
  var writer: Size? = stack.last(), killed = List<Size>()
  match action {
    :run(own_name) | :retry(own_name) => {
      name = if writer is some(parent) { "{@attempts[parent].name}/{own_name}" } else { own_name }

      // NOTES.md: a test only runs twice at once if both starts name their workers.
      twins = @open.filter(at => @attempts[at].name == name)
      if not twins.all(at => is_tagged and @attempts[at].start_is_tagged) { return }
      writer = @lines.size
      @attempts[@lines.size] = RealAttempt { name, worker, start_is_tagged: is_tagged }
      @open.push(@lines.size)
    }
    :finish(finish) => {
      finished = writer else return
      @attempts[finished].outcome = Outcome.from_name(finish.name) else panic("each is an outcome")
      @attempts[finished].last_line = @lines.size
      @open.retain(at => at != finished)
    }
    :crash => {
      killed = stack
      for at in stack { @attempts[at].last_line = @lines.size }
      @open.retain(at => not stack.has(at))
    }
    :log(_) | :print(_) => {}
  }

  @lines.push(RealLine { step: Step { worker, action }, is_tagged, writer, running, killed })
}

fn pick<T: Copy>(edit rng: random.Rng, choices: [T]) -> T { copy choices[rng.below(choices.size)] }

pub fn simulate_run(seed: u64, workers: Size, tags: Tags) -> Run {
  var rng = random.new(seed), run = Run {}
  for _ in 0..rng.below(80) {
    action: Action = match rng.below(16) {
      0..=2 => :run(pick(edit rng, names))
      3 => :retry(pick(edit rng, names))
      4..=6 => :finish(:passed)
      7..=9 => :finish(pick(edit rng, Finish.all))
      10 | 11 => :log(pick(edit rng, logged))
      12..=14 => :print(pick(edit rng, printed))
      else => :crash
    }

    // A worker's crash keeps its tag, since without one it would be the whole runner's.
    is_tagged = match tags {
      :kept => true
      :some_lost => action is :crash or rng.below(2) == 0
      :markers_lost => action is :log(_)
      :all_lost => false
    }

    run.perform(u8(rng.below(workers)), action, is_tagged and action is not :print(_))
  }

  run
}

// A run that CI lets through if all of its tests are known: nothing crashes or prints directly, and
// every test finishes.
pub fn calm_run(seed: u64, workers: Size) -> Run {
  var run = Run {}
  for line in simulate_run(seed, workers, :kept).lines {
    worker = line.step.worker else panic("every step has a worker")
    if line.step.action is not :crash | :print(_) { run.perform(worker, line.step.action, true) }
  }

  while run.open.last() is some(at) { run.perform(run.attempts[at].worker, :finish(:passed), true) }
  run
}

// A garbled line follows `noise` that had no newline, so any marker on it is lost.
pub fn Run.report(self, garbled: [Size] = [], noise: Str = "working...") -> Text {
  written = OldWriter.write(@lines.map(line => copy line.step)).utf8_lossy()
  var text = ""
  for at, line in written.lines() {
    tag = "[w{@lines[at].step.worker else panic("every step has a worker")}] "
    if garbled.has(at) { text += noise }
    text += "{if @lines[at].is_tagged { line } else { line.trim_prefix(tag) }}\n"
  }

  text
}

// Picks about a third of the finishing markers.
pub fn Run.some_results(self, seed: u64) -> List<Size> {
  var rng = random.new(seed), picked = List<Size>()
  for at, line in @lines {
    if line.step.action is :finish(_) and rng.below(3) == 0 { picked.push(at) }
  }

  picked
}

pub fn Run.is_top_level(self, attempt: Size?) -> Bool {
  attempt is some(at) and not @attempts[at].name.has('/')
}

// In a sequential run, the tests above the one that began at line `at`, outermost first.
pub fn Run.ancestors(self, at: Size) -> List<Size> {
  @attempts.keys().filter(other => other < at and (@attempts[other].last_line else at) >= at)
}

// The attempts whose workers died since the last start or finishing marker before line `at`. Any of
// them may still be printing a stack trace.
pub fn Run.dying(self, at: Size) -> List<Size> {
  marker =
    @lines[..at].find_last_where(line => line.step.action is :run(_) | :retry(_) | :finish(_))
  @lines[(marker else 0)..at].filter_map(line => line.killed.last())
}

// The lines that show trouble: each crash, and the markers of each attempt that went wrong.
pub fn Run.bad_news(self) -> List<Size> {
  var found = List<Size>()
  for at, line in @lines {
    is_bad = match line.step.action {
      :crash => true
      :log(_) | :print(_) => false
      :run(_) | :retry(_) | :finish(_) =>
        line.writer is some(writer) and @attempts[writer].outcome is :failed | :interrupted
    }

    if is_bad { found.push(at) }
  }

  found
}
