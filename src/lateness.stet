// Works out how late each prompt was, in true time. A negative answer means that it was early.
import ./prompts { Prompt, TimerId }

// The true time at which a prompt should have been shown, and its agreed time.
type Timing { due: Duration, agreed: Duration }

// The true time at which a timer should end, or while it's paused, how much it has left.
type Countdown = ends_at(Duration) | left(Duration)

pub type Judge {
  requests_made_at: List<Duration>,
  countdowns: Map<TimerId, Countdown> = Map(),
  latest_answer: Timing? = none,
  latest_by_table: Map<Text, Timing> = Map(),
  // How far agreed time was behind true time at each table's last prompt that sets its pace.
  lag_by_table: Map<Text, Duration> = Map(),
}

pub fn Judge.new(take requests_made_at: List<Duration>) -> Judge { Judge { requests_made_at } }

// Call this for every prompt, in order.
pub fn Judge.lateness(edit self, shown: Duration, prompt: Prompt) -> Duration {
  due = @due(prompt)
  var timing = Timing { due, agreed: prompt.at }
  if prompt.answers() is not none { @latest_answer = timing }

  // What follows from several expiries at once is due when the last of them was.
  if prompt.news is :timer(_, :expired, _)
      and @latest_by_table.get(prompt.table_name()) is some(previous)
      and previous.agreed == prompt.at {
    timing.due = max(due, previous.due)
  }

  @latest_by_table[prompt.table_name()] = timing
  if sets_pace(prompt) { @lag_by_table[prompt.table_name()] = shown - prompt.at }

  @follow_timer(shown, prompt)
  shown - due
}

fn sets_pace(prompt: Prompt) -> Bool {
  prompt.news is :timer(_, :started | :resumed | :waiting_for_place, _) | :notice(:queued(_, _))
}

fn Judge.due(self, prompt: Prompt) -> Duration {
  // An answer is due as soon as its request is made.
  if prompt.answers() is some(number) { return @requests_made_at[number] }

  // So is all that the request brings about, for any table. A tick would have moved agreed time on.
  if @latest_answer is some(answer) and prompt.at == answer.agreed { return answer.due }

  // An expiry is due once a cook who follows the screen has given the step its full length.
  if prompt.news is :timer(id, :expired, _) { return @end_of(id) }

  // Anything else is due together with the table's previous prompt if it follows from that one.
  previous = @latest_by_table.get(prompt.table_name()) else panic("a table begins with its order")
  if prompt.at == previous.agreed { return previous.due }

  // That leaves what the table was waiting for, such as a held step's start.
  lag = @lag_by_table.get(prompt.table_name()) else panic("an order starts or is queued")
  prompt.at + lag
}

fn Judge.end_of(self, id: TimerId) -> Duration {
  some(:ends_at(end)) = @countdowns.get(id) else panic("only a running timer pauses or expires")
  end
}

fn Judge.follow_timer(edit self, shown: Duration, prompt: Prompt) {
  :timer(id, change, task) = prompt.news else return
  match change {
    :held | :waiting_for_place => {}
    :started => @countdowns[id] = :ends_at(shown + task.length)
    :paused => @countdowns[id] = :left(@end_of(id) - shown)
    :resumed => {
      some(:left(left)) = @countdowns.get(id) else panic("only a paused timer resumes")
      @countdowns[id] = :ends_at(shown + left)
    }
    :expired | :canceled => { _ = @countdowns.swap_remove(id) }
  }
}
