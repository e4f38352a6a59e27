// The screen that the cooks watch. Every server reports its timeline to it, and it shows each
// position in the timeline once, from whichever server gets there first.
import ./prompts { Prompt }
import ./raft { ServerId }

// This is a bug in the servers' rules, and no scenario should cause it.
pub data Disagreement { server: ServerId, position: Size }

pub type Screen {
  pub readonly shown: List<Prompt> = [],
  compared: List<Size>,  // How much of each server's timeline is known to match.
}

pub fn Screen.new(servers: Size) -> Screen { Screen { compared: List.filled(servers, Size(0)) } }

pub fn Screen.report(edit self, server: ServerId, timeline: [Prompt]) {
  for position in @compared[server]..timeline.size {
    if position == @shown.size {
      @shown.push(timeline[position])
    } else if @shown[position] != timeline[position] {
      fail Disagreement { server, position }
    }
  }

  @compared[server] = timeline.size
}

// Call this when a server restarts, so that what it rebuilds is compared again.
pub fn Screen.forget(edit self, server: ServerId) { @compared[server] = 0 }

pub fn Screen.has_heard_all_from(self, server: ServerId) -> Bool {
  @compared[server] == @shown.size
}
