// Writes a history as a timeline and a summary.
import printf
import time
import unicode
import ./history { History, Incident }
import ./lateness { Judge }
import ./scenario { Fault, server_name }
import ./times { clock_face, to_hundredths }

pub fn write(history: History) -> Text {
  var judge = Judge.new(history.requests_made_at), latenesses = List<Duration>()
  var rows: List<List<Text>> = [["true time", "agreed", "late", "table", "event"]]
  for event in history.events {
    match event.sight {
      :prompt(prompt) => {
        late = judge.lateness(event.at, prompt)
        latenesses.push(late)
        rows.push([
          clock_face(event.at),
          clock_face(prompt.at),
          signed(late),
          prompt.table_name(),
          prompt.wording(),
        ])
      }
      :incident(incident) => rows.push([clock_face(event.at), "", "", "", "* {describe(incident)}"])
    }
  }

  timeline = unicode.format_table(rows, [:right, :right, :right])
  "{timeline}\n{lateness_summary(latenesses)}{ending(history)}"
}

fn describe(incident: Incident) -> Text {
  match incident {
    :elected(id, term, error) => "{server_name(id)} leads term {term}, {describe_clock(error)}"
    :struck(id, fault) => "{server_name(id)}{describe_fault(fault)}"
    :missed(_) => "a fault is meant for the leader, but there's none"
    :restarted(id) => "{server_name(id)} restarts"
    :reconnected(id) => "{server_name(id)} is reconnected"
  }
}

fn describe_fault(fault: Fault) -> Text {
  match fault {
    :crash(_) => " crashes"
    :isolate(_) => " is cut off"
    :skew(offset) => "'s clock is set {if offset < 0s { "back" } else { "forward" }} {time.format_duration(offset.abs())}"
    :drift(0) => "'s clock runs at the true rate"
    :drift(drift) =>
      "'s clock runs {F64(drift.abs()) / 1e4}% {if drift < 0 { "slow" } else { "fast" }}"
  }
}

fn describe_clock(error: Duration) -> Text {
  size = to_hundredths(error.abs())
  if size == 0s { return "with its clock right" }
  "with its clock {time.format_duration(size)} {if error < 0s { "behind" } else { "ahead" }}"
}

fn lateness_summary(take latenesses: List<Duration>) -> Text {
  if latenesses.is_empty() { return "No prompts.\n" }
  latenesses.sort()
  count = latenesses.size
  "{count.with_noun("prompt", "prompts")}, late by {signed(latenesses[count / 2])} at the median,"
    + " from {signed(latenesses[0])} to {signed(latenesses[count - 1])}.\n"
}

fn ending(history: History) -> Text {
  verb = if history.ending is :finished { "Ended" } else { "Gave up" }
  var text = "{verb} at {clock_face(history.ended_at)}, with agreed time at {clock_face(history.agreed_time)}.\n"
  for table_name in unserved_tables(history) {
    text.add("Table {printf.replace_control_chars(table_name)} wasn't served.\n")
  }

  unanswered = history.requests_made_at.size
    - history.events.count(event => event.sight is :prompt(prompt) and prompt.answers() is not none)
  if unanswered > 0 {
    text.add("{unanswered.with_noun("request", "requests")} got no answer.\n")
  }

  text
}

fn unserved_tables(history: History) -> List<Text> {
  var open = Set<Text>()
  for event in history.events {
    :prompt(prompt) = event.sight else continue
    match prompt.news {
      :notice(:accepted(request, _)) => open.add(request.table_name)
      :notice(:ready(table_name, _)) => open.swap_remove(table_name)
      :notice(:refused(_, _)) | :notice(:queued(_, _)) | :timer(_, _, _) => {}
    }
  }

  open.keys().sorted()
}

fn signed(late: Duration) -> Text {
  hundredths = to_hundredths(late.abs()) / 10ms
  sign = if hundredths == 0 { "" } else if late < 0s { "-" } else { "+" }
  "{sign}{hundredths / 100}.{(hundredths % 100).zero_pad(2)}s"
}

expect signed(1995ms) == "+2.00s" and signed(-50ms) == "-0.05s" and signed(-4ms) == "0.00s"
