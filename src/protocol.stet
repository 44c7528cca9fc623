// What's said on the socket: a line of JSON for each request, and one for its reply.
import codec
import json { Json }
import time
import ./processes { Pid }
import ./programs { Absolute, Program, Words }
import ./runs { Outcome, Stage }

pub const max_request_bytes = 1 << 20

// A name becomes part of a file's name.
pub type Name = Text
  where is_name(it), "must be 1 to 64 letters, digits, _ or -, and not begin with -"

fn is_name(text: Str) -> Bool {
  1 <= text.size <= 64
    and not text.starts_with("-")
    and text.bytes.all(byte => byte is 'a'..='z' | 'A'..='Z' | '0'..='9' | '_' | '-')
}

const unique_bytes = 6

// Makes a run's id, or a folder's name.
pub fn make_unique(name: Name) -> Text { "{name}-{codec.hex(Random.bytes(unique_bytes))}" }

// Whether this could be the id of a run, of this daemon or another.
pub fn is_run_id(text: Str) -> Bool {
  (name, some(suffix)) = text.cut_last('-') else return false
  is_name(name) and codec.from_hex(suffix)?.size == unique_bytes
}

pub type Linger = time.Seconds where it >= 0s
pub type RunId = Text where is_run_id(it), "isn't a run's id"

pub type Request =
  | open(Open)
  | launch(Launch)
  | share(Share)
  | folder(NewFolder)
  | helper(Instruction)
  | cleanup(Instruction)
  | keep(Keep)
  | done(Report)
  | failed(Report)
  | list

pub Request is Json { tag = :member("op") }

pub data Open { name: Name, pid: Pid }

pub data Launch {
  run: RunId,
  command: Pid,
  keeper: Pid,
  caller: Pid,
  tag: Text? = none,
  linger: Linger? = none,
  resume: Text? = none,  // the run whose folders it takes over
}

pub data Share { run: Text, pid: Pid }
pub data NewFolder { run: Text, name: Name }
pub data Keep { path: Text }
pub data Report { run: Text }

pub data Instruction {
  run: Text,
  command: Words,
  directory: Absolute,
  env: Map<Text, Text>? = none,
}

pub Instruction is Json

pub fn Instruction.program(self) -> Program {
  Program { command: @command, directory: @directory, env: @env }
}

// A request that has nothing to return gets a reply with none of these.
pub data Reply {
  error: Text? = none,
  run: Text? = none,
  path: Text? = none,
  pid: Pid? = none,
  runs: List<Listed>? = none,
}

pub Reply is Json

pub data Listed {
  run: Text,
  stage: Stage,
  outcome: Outcome,
  since: Moment,
  owners: List<Pid>,
  helpers: List<Pid>,
  cleanups_left: Int,
  folders: List<Text>,
  kept: List<Text>,
}

// Why a request wasn't carried out, in words for its sender.
pub data Refused { reason: Text }
