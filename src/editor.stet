// Runs the user's editor.
import exec
import io
import net
import sockets
import tasks
import ./project { Refusal }

// Runs `command` on a file in `folder`, and returns its exit code. The editor starts in that folder
// and is given a relative name, so that it can still save after the folder has been renamed.
//
// It shares the two locks, so they last as long as it does, even if this program is killed.
pub fn run(
  command: [Text],
  folder: io.Folder,
  file_name: Str,
  first_lock: io.File,
  second_lock: io.File,
) -> u8 {
  require not command.is_empty()

  program = command[0]
  (first, second) = (to_share(first_lock), to_share(second_lock))
  options = exec.Start {
    input: :inherit,
    output: :inherit,
    error: :inherit,
    group: :inherit,
    extra_fds: [first.id(), second.id()],
    parent_death_signal: :hup,
  }.in_folder(folder.handle) catch reason {
    fail folder.error("", reason)
  }

  // A path to the editor starts from where the user is, and not from the drawing's folder.
  is_relative = program.has('/') and not program.starts_with("/")
  full_name = if is_relative { "{io.real_path(".")}/{program}" } else { copy program }
  arguments = command[1..] + ["./{file_name}"]
  sockets.receive_signals([:int, :quit, :term, :hup], signals => {
    match exec.start(exec.any_program(full_name, arguments), options) {
      :started(child) => wait_for(child, signals)
      :not_runnable => fail Refusal { message: "{program} isn't a program that can be run" }
      :failed(reason) => fail Refusal { message: "can't run {program}: {reason}" }
    }
  })
}

fn to_share(lock: io.File) -> net.Conn {
  match Exec.from_file(lock.handle, 0) {
    :ok(descriptor) => descriptor
    :failed(reason) => fail lock.error(reason)
  }
}

// A signal is for the editor, and this program stays to apply the slips. The terminal sends Ctrl-C
// and Ctrl-\ to the editor by itself.
fn wait_for(child: exec.Child, signals: sockets.SignalQueue) -> u8 {
  loop {
    (ending, received) = tasks.race(() => exec.wait_for_end(child), () => signals.next())
    match ending {
      :exited(code) => return u8(code)
      :killed(signal) => return u8(128 + signal)
      :gone => panic("nothing else waits for the editor")
      :timed_out => {}
    }

    // This fails only if the editor has just ended, which the next round sees.
    if received is some(signal) and signal is :term | :hup { _ = Exec.signal(child, signal, false) }
  }
}
