// The Go writer in legacy/. Only the tests call it, to make their reports.
import ./report { Finish }

pub type Action = run(Text) | retry(Text) | finish(Finish) | log(Text) | print(Text) | crash

// Each worker has its own writer, and they share one output.
pub data Step { worker: u8?, action: Action }

pub port OldWriter {
  write(steps: [Step]) readonly -> List<u8>
}
