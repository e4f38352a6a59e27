// What the kitchen tells its cooks.
import ./requests { Control, Request, Station }
import ./times { clock_face }

// Timers are numbered from 0, in the order in which their steps were ordered.
pub type TimerId = Size

// One step of one dish, as a cook knows it.
pub data Task {
  table_name: Text,
  dish: Text,
  step: Text,
  length: Duration,
  station: Station? = none,
}

pub type Change = held | waiting_for_place | started | paused | resumed | expired | canceled

pub table Refusal | reason: Str {
  no_open_order   | "the table has no open order"
  no_such_dish    | "the table has no such dish"
  already_over    | "it's already finished or canceled"
  already_begun   | "the table has already begun"
}

pub type Notice =
  | accepted(Frozen<Request>, dishes: List<Text>)
  | refused(Frozen<Request>, Refusal)
  | queued(table_name: Text, begins_in: Duration?)  // It has no time if it waits on a pause.
  | ready(table_name: Text, dishes: List<Text>)     // A canceled table has no dishes.

pub type News = timer(TimerId, Change, Task) | notice(Notice)

// `at` is agreed time.
pub data Prompt { at: Duration, news: News }

pub fn Prompt.table_name(self) -> Str {
  match @news {
    :timer(_, _, task) => task.table_name
    :notice(:accepted(request, _)) | :notice(:refused(request, _)) => request.table_name
    :notice(:queued(table_name, _)) | :notice(:ready(table_name, _)) => table_name
  }
}

// Returns the number of the request that this accepts or refuses.
pub fn Prompt.answers(self) -> Size? {
  match @news {
    :notice(:accepted(request, _)) | :notice(:refused(request, _)) => request.number
    :notice(:queued(_, _)) | :notice(:ready(_, _)) | :timer(_, _, _) => none
  }
}

// Returns the words that the cooks see.
pub fn Prompt.wording(self) -> Text {
  match @news {
    :timer(_, :waiting_for_place, task) if task.station is some(station) =>
      "{task.dish}: {verb(:waiting_for_place)} {task.step} for {station.name}"
    :timer(_, change, task) => "{task.dish}: {verb(change)} {task.step}"
    :notice(:accepted(request, dishes)) => match request.action {
      :order(_) => "ordered {dishes.join(", ")}"
      :control(control, _) => "{past_tense(control)} {dishes.join(", ")}"
      :rush => "rushed {dishes.join(", ")}"
    }
    :notice(:refused(request, refusal)) => "can't {request.wording()}: {refusal.reason}"
    :notice(:queued(_, some(wait))) => "queued: begins in {clock_face(wait)}"
    :notice(:queued(_, none)) => "queued: waits on a pause"
    :notice(:ready(_, [])) => "nothing to serve"
    :notice(:ready(_, dishes)) => "serve {dishes.join(", ")}"
  }
}

table verb(change: Change) -> Str {
  :held              => "hold"
  :waiting_for_place => "wait"
  :started           => "start"
  :paused            => "pause"
  :resumed           => "resume"
  :expired           => "finish"
  :canceled          => "drop"
}

table past_tense(control: Control) -> Str {
  :pause  => "paused"
  :resume => "resumed"
  :cancel => "canceled"
}
