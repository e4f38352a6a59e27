// The terminal at which the staff make requests. It sends only the oldest one that has no answer,
// so that a resume can't overtake its pause, and repeats it until the answer is on the screen.
import ./prompts { Prompt }
import ./requests { Action, Request }

const retry_interval = 250ms

pub type Terminal {
  pub readonly made_at: List<Duration> = [],  // The true time of each request, by its number.
  unanswered: Deque<Frozen<Request>> = Deque(),
  next_send: Duration = 0s,
}

pub fn Terminal.new() -> Terminal { Terminal {} }
pub fn Terminal.is_waiting(self) -> Bool { not @unanswered.is_empty() }

pub fn Terminal.ask(edit self, now: Duration, take table_name: Text, take action: Action) {
  @unanswered.push_back(Frozen.of(Request { number: @made_at.size, table_name, action }))
  @made_at.push(now)
}

// Returns the request to send to every server now, if any.
pub fn Terminal.poll(edit self, now: Duration) -> Frozen<Request>? {
  if now < @next_send or not @is_waiting() { return none }
  @next_send = now + retry_interval
  @unanswered[0]
}

pub fn Terminal.see(edit self, prompt: Prompt) {
  number = prompt.answers() else return
  if @unanswered.pop_front()?.number != number { panic("each request is answered once, in order") }
  @next_send = 0s
}

test "a request is repeated until it's answered, and only then is the next one sent" {
  var terminal = Terminal.new()
  terminal.ask(1s, "7", :control(:pause, none))
  terminal.ask(1s, "7", :control(:resume, none))
  first = terminal.poll(1s) else panic("there's a request")
  expect first.number == 0 and terminal.poll(1100ms) is none
  expect terminal.poll(1250ms)?.number == 0
  terminal.see(Prompt { at: 0s, news: :notice(:refused(first, :no_open_order)) })
  expect terminal.poll(1260ms)?.number == 1
}
