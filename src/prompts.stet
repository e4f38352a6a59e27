// What the kitchen tells its cooks.

// Timers are numbered from 0, in the order in which their steps were ordered.
pub type TimerId = Size

// One step of one dish, as a cook knows it.
pub data Task { table_name: Text, dish: Text, step: Text, length: Duration }

pub type Change = held | started | expired
pub type News = timer(TimerId, Change, Task)

// `at` is agreed time.
pub data Prompt { at: Duration, news: News }
