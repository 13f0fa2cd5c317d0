// The half-second waits that keep the second half of a double press from doing any harm. There are
// three, and they differ in what they make of a press that comes too soon.
//
//   Wait       Starts when                      A press that comes too soon
//   bench      Crack or a way to the board      is ignored however late it ends, and the wait
//              is pressed                       runs on
//   question   the question appears             is ignored, and starts the wait again both as it
//                                               begins and as it ends
//   Take back  Take back is pressed             is ignored, and starts the wait again

pub type Verdict = accepted | ignored

helper half_second() {
  pub live is_running = count_down.running

  action count_down() {
    restart if running

    await sleep(500ms)
  }

  pub fn start() { count_down() }
  pub fn stop() { count_down.stop() }
}

// On the bench, Show my cards and the ways to crack appear under the finger, and take the focus.
live bench_wait = half_second()
var has_bench_press_begun_early = false

pub fn start_bench_wait() { @bench_wait.start() }

// A press clicks only as it ends, so it's judged by when it began too.
pub fn begin_bench_press() { @has_bench_press_begun_early = @bench_wait.is_running }

pub fn end_bench_press() -> Verdict {
  is_early = @has_bench_press_begun_early or @bench_wait.is_running
  @has_bench_press_begun_early = false
  if is_early { :ignored } else { :accepted }
}

// A question's answers appear under the finger too. Each question has a wait of its own.
pub helper question_wait() {
  live wait = half_second()
  pub live is_over = not @wait.is_running

  task start_on_appearing { @wait.start() }

  pub fn note_press() {
    if @wait.is_running { @wait.start() }
  }
}

// Take back stays where it is, so a second press would take back a second move.
live take_back_wait = half_second()

// A mouse counts its own clicks, but a key or a finger has only the wait to go by.
pub fn press_take_back(click_count: Int) -> Verdict {
  is_early = click_count > 1 or @take_back_wait.is_running
  @take_back_wait.start()
  if is_early { :ignored } else { :accepted }
}

pub fn stop_take_back_wait() { @take_back_wait.stop() }
