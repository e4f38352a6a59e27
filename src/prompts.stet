// What the kitchen tells its cooks.
import ./requests { Request }

// Timers are numbered from 0, in the order in which their steps were ordered.
pub type TimerId = Size

// One step of one dish, as a cook knows it.
pub data Task { table_name: Text, dish: Text, step: Text, length: Duration }

pub type Change = held | started | expired

pub type Notice =
  | accepted(Frozen<Request>, dishes: List<Text>)
  | ready(table_name: Text, dishes: List<Text>)

pub type News = timer(TimerId, Change, Task) | notice(Notice)

// `at` is agreed time.
pub data Prompt { at: Duration, news: News }

pub fn Prompt.table_name(self) -> Str {
  match @news {
    :timer(_, _, task) => task.table_name
    :notice(:accepted(request, _)) => request.table_name
    :notice(:ready(table_name, _)) => table_name
  }
}

// Returns the words that the cooks see.
pub fn Prompt.wording(self) -> Text {
  match @news {
    :timer(_, change, task) => "{task.dish}: {verb(change)} {task.step}"
    :notice(:accepted(_, dishes)) => "ordered {dishes.join(", ")}"
    :notice(:ready(_, dishes)) => "serve {dishes.join(", ")}"
  }
}

table verb(change: Change) -> Str {
  :held    => "hold"
  :started => "start"
  :expired => "finish"
}
