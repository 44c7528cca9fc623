// Each run of `scratch run` has a record: a small file where its own processes note what they saw,
// so that it counts even while there's no daemon. The daemon makes it with a byte for each fact, so
// a note needs no space on a full disk, and never undoes another.
import io
import ./root { Root }
import ./run_files
import ./runs { Outcome }

pub type Fact =
  | unstarted  // the command never ran
  | succeeded  // it exited with 0
  | failed     // it ended in some other way
  | emptied    // the keeper outlived the command and all its descendants

pub fn create(root: Root, run: Str) {
  io.save_new_private(run_files.record(root, run), "0".repeat(Fact.all.size))
}

pub fn discard(root: Root, run: Str) { io.remove(run_files.record(root, run)) }

// Does nothing if there's no record. Losing a note only makes the daemon more careful.
pub fn note(root: Root, run: Str, fact: Fact, durable: Bool = false) {
  {
    file = io.open_to_write(run_files.record(root, run), create: false)
    file.write_at(Int(fact), "1")
    if durable { file.sync() }
  } catch _ {}
}

// A record that can't be read shows nothing.
pub fn read(root: Root, run: Str) -> List<Fact> {
  bytes = io.read(run_files.record(root, run)) catch _ { return [] }
  Fact.all.filter(fact => bytes.get(Int(fact)) == '1')
}

pub fn outcome_of(facts: [Fact]) -> Outcome {
  claim (result is :unstarted) == facts.has(:unstarted)
  claim if result is :succeeded { facts.has(:succeeded) and not facts.has(:failed) }

  if facts.has(:unstarted) { return :unstarted }
  if facts.has(:failed) { return :failed }
  if facts.has(:succeeded) { :succeeded } else { :unreported }
}
