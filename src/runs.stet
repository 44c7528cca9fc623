// A run is the scratch resources that one set of processes, its owners, uses.
import server/store
import ./processes { Identity, Place, Session }

// A run goes through these in order, and is then forgotten.
pub type Stage =
  | in_use    // an owner may still be alive
  | stopping  // its helpers are being stopped
  | cleaning  // its cleanup commands are running
  | waiting   // its folders are waiting for their turn to be removed
  | removing  // its folders are being removed

// A run is `unstarted` if `scratch run` couldn't start its command, unless it resumed another.
pub type Outcome = unreported | succeeded | failed | unstarted

// The processes of a run that `scratch run` began.
pub data Launch {
  command: Identity,
  keeper: Identity,  // the parent of the command, and of every orphan that descends from that
  caller: Identity,  // `scratch run` itself
  tag: Text?,  // the command's, if a helper or a cleanup command ran it
  linger: Duration?,  // how long leftovers may stay
  is_resumed: Bool = false,  // whether its folders were an earlier run's
}

pub type Run {
  pub readonly place: Place,
  pub readonly owners: List<Identity>,
  pub readonly helpers: List<Identity> = [],
  pub readonly guardians: List<Identity> = [],  // its helpers', which are their orphans' parents
  pub readonly sessions: List<Session> = [],    // those that its helpers began
  pub readonly cleanups_left: Size = 0,
  pub readonly stage: Stage = :in_use,
  pub readonly outcome: Outcome = :unreported,
  pub readonly since: Moment,  // when it was opened, and later when its last owner was found gone
  pub readonly launch: Launch? = none,
  pub readonly descendants: List<Identity> = [],  // those last found, if its keeper was killed
  pub readonly tmpdir: Text? = none,  // its command's folder, which earlier builds didn't record
}
  // Cleaning hasn't begun while a run has an owner, and has begun once it has none.
  claim (@stage is :in_use) == (@owners.size > 0)
  // Nothing moves the start of a grace period, and nothing makes a failed run a success.
  claim every method { old @stage is :in_use or @since == old @since }
  claim every method { old @outcome is not :failed or @outcome is :failed }
  // No run has succeeded unless that was reported, or was its command's exit.
  claim every method except [report, record_exit] {
    @outcome is not :succeeded or old @outcome is :succeeded
  }

  claim every method except [record_exit] {
    @outcome is not :unstarted or old @outcome is :unstarted
  }
  claim every method { @launch == old @launch }

pub Run is store.Row
pub Run is Equal

pub fn Run.new(owner: Identity, place: Place, now: Moment) -> Run {
  claim result.owners == [owner] and result.outcome is :unreported

  Run { place, owners: [owner], since: now }
}

pub fn Run.launched(launch: Launch, place: Place, now: Moment) -> Run {
  claim result.owners == [launch.command, launch.keeper] and result.outcome is :unreported

  Run { place, owners: [launch.command, launch.keeper], since: now, launch }
}

pub fn Run.add_owner(edit self, owner: Identity) {
  require @stage is :in_use
  claim @owners.has(owner)
  claim every earlier in old @owners { @owners.has(earlier) }

  @owners.push_unique(owner)
}

pub fn Run.add_helper(edit self, helper: Identity, session_serial: Int?, guardian: Identity) {
  @helpers.push(helper)
  @guardians.push(guardian)
  if session_serial is some(serial) { @sessions.push(Session { leader: helper.pid, serial }) }
}

pub fn Run.remember(edit self, descendants: [Identity]) { @descendants = descendants }

pub fn Run.set_tmpdir(edit self, folder: Str) { @tmpdir = folder }

pub fn Run.add_cleanup(edit self) { @cleanups_left += 1 }

// A command that failed may have been meant to copy results out, so the run gets a grace period.
pub fn Run.finish_cleanup(edit self, has_succeeded: Bool) {
  require @cleanups_left > 0
  claim has_succeeded or @outcome is :failed

  @cleanups_left -= 1
  if not has_succeeded { @outcome = :failed }
}

// Ends the run if these were its last owners. Others may have joined since they were looked for.
pub fn Run.drop_owners(edit self, gone: [Identity], now: Moment) {
  require @stage is :in_use
  claim every owner in old @owners { @owners.has(owner) == not gone.has(owner) }
  claim (@stage is :in_use) == any owner in old @owners { not gone.has(owner) }
  claim @stage is :in_use | :stopping
  claim @stage is :in_use or @since == now

  @owners.retain(owner => not gone.has(owner))
  if @owners.is_empty() { (@stage, @since) = (:stopping, now) }
}

// One owner's success doesn't hide another's failure, and under `scratch run` it means nothing.
pub fn Run.report(edit self, outcome: Outcome) {
  require outcome is :succeeded | :failed
  claim if @launch is none or outcome is :failed {
    @outcome == if old @outcome is :failed { Outcome.failed } else { outcome }
  } else {
    @outcome == old @outcome
  }

  if @outcome is not :failed and (@launch is none or outcome is :failed) { @outcome = outcome }
}

pub fn Run.record_exit(edit self, outcome: Outcome) {
  claim @outcome == if old @outcome is :unreported { outcome } else { old @outcome }

  if @outcome is :unreported { @outcome = outcome }
}

// `finished` is the stage whose work the caller has done, so it can't take a run past another.
pub fn Run.advance(edit self, finished: Stage) {
  require @stage == finished and finished is not :in_use | :removing

  // No stage is skipped.
  claim Int(@stage) == Int(old @stage) + 1

  @stage = Stage.all[Int(@stage) + 1]
}
