// A bot that kills its tree's watcher leaves its helpers with nobody to clean them up. The referee
// adopts such processes, so that it can kill them itself.
import exec
import system
import tasks

// `spared` has the children that the referee was born with, such as the tee of `> >(tee log)`.
pub type Orphans { spared: List<Int> }

pub fn Orphans.adopt() -> Orphans {
  if Exec.adopt_orphans() is :failed(cause) { fail cause }
  Orphans { spared: adopted() }
}

fn adopted() -> List<Int> {
  match Exec.adopted() {
    :ok(pids) => pids
    :failed(cause) => fail cause
  }
}

// Returns once they're all gone, even in a canceled task. Fails with :busy if one won't die.
pub fn Orphans.kill_all(self) {
  tasks.uncanceled(5s, () => {
    loop {
      // Each one that's killed may leave orphans of its own.
      pids = adopted().filter(pid => not @spared.has(pid))
      if pids.is_empty() { break }
      for pid in pids { _ = Exec.signal_adopted(pid, :kill) }
      if tasks.sleep(1ms) is not :woke { fail system.FsError.busy }
    }
  })

  if Exec.unreaped() is :ok(pids) {
    for pid in pids {
      if Exec.take_adopted(pid) is :ok(zombie) { _ = exec.wait_for_end(zombie) }
    }
  }
}
