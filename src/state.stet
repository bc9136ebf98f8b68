// The saved data, and the rules that every change to it has to follow.
import time { Date }
import server/saved_state
import server/store
import ./funnels { Funnel }
import ./history { History }
import ./names { FunnelName, Visitor }
import ./rejection { Rejection }

const max_funnels = 1_000

pub type State {
  pub readonly funnels: store.Table<FunnelName, Funnel> = store.Table(),
  pub history: History = History(),
}

pub State is store.Tables

pub const database = saved_state.Database<State>.new()

pub fn State.new() -> State { State {} }

pub proof fn new_state_is_valid() {
  claim State {}.history.is_valid()
  claim every day: Date { not State {}.history.is_final(day) }
  claim every visitor: Visitor { not State {}.history.is_excluded(visitor) }
}

pub State is saved_state.Stored {
  // This runs after every change, and nothing is saved if a rule is broken.
  fn rules(before: State, after: State, edit tx: saved_state.Tx) {
    funnels_are_fixed = after.funnels.all_old_rows(before.funnels, _ => false)
    tx.guard_rule("a funnel is never changed or removed", funnels_are_fixed)
    history.guard_final_days(before.history, after.history, edit tx)

    // These never run. They're proved of every change that the program can make.
    proved require if before.history.is_valid() { after.history.is_valid() }
    proved require if before.history.is_valid() { after.history.keeps_final_days(before.history) }
    proved require every name: FunnelName {
      if before.funnels.row(name) is some(funnel) { after.funnels.row(name) == funnel }
    }

    proved require after.history.keeps_events(before.history)
    proved require after.history.keeps_exclusions(before.history)

    // No day becomes final while its visitors can still come.
    proved require every day: Date {
      if day >= time.date(tx.now) { after.history.is_final(day) == before.history.is_final(day) }
    }
  }
}

pub fn State.funnel(self, name: FunnelName) -> Funnel {
  @funnels.get(name) else fail Rejection.missing
}

// Repeating a definition is allowed, so that a client that got no reply can try again.
pub fn State.define(edit self, name: FunnelName, funnel: Funnel) {
  claim if succeeds { @funnels.row(name) == funnel }
  claim succeeds
    == if (old @funnels).row(name) is some(existing) {
      existing == funnel
    } else {
      (old @funnels).size() < 1_000
    }

  if @funnels.get(name) is some(existing) {
    if existing != funnel { fail Rejection.exists }
    return
  }

  if @funnels.size() >= max_funnels { fail Rejection.full }
  @funnels.insert(name, funnel)
}
