// The programs that may be started. A caller is the daemon's own user, so it may name any program,
// folder and variables.
import exec
import file_details
import system
import ./processes { tag_variable }

// An empty `env` is a program with no variables but PATH, and none gives it the daemon's.
pub data Program { command: Words, directory: Absolute, env: Map<Text, Text>? = none }

pub type Words = List<Text> where it.size > 0, "needs a program"
pub type Absolute = Text where it.starts_with("/"), "has to be absolute"

// Stet has no call that leaves a session.
pub const setsid_paths: List<Text> = ["/usr/bin/setsid", "/bin/setsid"]

fn command_of(program: Str, arguments: [Text]) -> Command { exec.any_program(program, arguments) }

// A command that no user gave. It runs this program, perhaps by way of setsid, and finds that
// through no other process, which may have been killed or replaced by then.
pub fn own_command(program: Str, arguments: [Text]) -> Command {
  proved require program == "/proc/self/exe"
    or (setsid_paths.has(program)
      and arguments.size > 0
      and arguments[0].starts_with("/proc/self/"))

  command_of(program, arguments)
}

pub fn check_exists(command: Words) { exec.check_exists(command_of(command[0], command[1..])) }

pub fn Program.to_command(self) -> Command { command_of(@command[0], @command[1..]) }

// Turns this process into the command, with these variables added. It only returns if that fails.
pub fn become(command: Words, env: Map<Text, Text>) -> system.FsError {
  options = exec.Start {
    settings: env.map((name, value) => exec.any_env(system.any_setting(name), value)),
    passes_inherited_fds: true,
  }

  exec.replace(command_of(command[0], command[1..]), options)
}

// How to start it for a run. Its output is dropped if the log can't be made, as on a full disk.
pub fn Program.options(self, run: Str, log: Path, group: exec.ProcessGroup) -> exec.Start {
  var variables = List<exec.EnvVar>()
  if @env is some(given) {
    variables.push(exec.unset("*"))
    for name, value in given {
      if name != tag_variable {
        variables.push(exec.any_env(system.any_setting(name), value))
      }
    }
  }

  variables.push(exec.any_env(system.any_setting(tag_variable), run))

  var output: exec.Stdio = :file(log, :append)
  file_details.append(log, [], 0o600) catch _ { output = :discard }
  exec.Start {
    output: copy output,
    error: output,
    folder: system.any_path(@directory),
    settings: variables,
    group,
    overrides: exec.any_start(),
    privileges: exec.any_privileges(),  // Unmounting with fusermount needs them.
  }
}
