// The field as child processes: each module is another copy of this program.
import children { Children }
import exec
import tasks
import ./answers { Fault }
import ./protocol { Message, Reply }
import ./rehearsal { Event, Field }
import ./show { Hardware }

// About as much as a pipe holds.
const max_queued_bytes = 64 << 10

pub type Processes {
  timeout: Duration,
  children: Children<Size>,
  unread: Map<Size, List<u8>> = Map(),       // The start of each module's next line.
  replies: Deque<(Size, Reply?)> = Deque(),  // A none stands for a line that's unreadable.
}

// A module is killed if it's still running `timeout` after it started.
pub fn Processes.new(timeout: Duration) -> Processes {
  Processes { timeout, children: Children<Size>.new(max_queued_bytes) }
}

fn module_command(hardware: Hardware) -> Command {
  offset = exec.any_argument(hardware.offset_ms.text())
  drift = exec.any_argument(hardware.drift_ppm.text())
  jitter = exec.any_argument(hardware.jitter_ms.text())
  delay = exec.any_argument(hardware.delay_ms.text())
  trim = exec.any_argument(hardware.trim().text())
  loss = hardware.loss_percent

  // An empty list leaves the option out.
  deaf_from: List<Text> = if hardware.deaf_from_s is some(time) { [time.text()] } else { [] }
  """
    /proc/self/exe module --offset-ms={offset} --drift-ppm={drift} --jitter-ms={jitter}
    --delay-ms={delay} --loss-percent={loss} --deaf-from-s={exec.any_argument(deaf_from)}
    --trim-ms={trim}
    """
}

fn fault_of(status: exec.ExitStatus) -> Fault? {
  claim (result is none) == (status is :exited(0))

  match status {
    :exited(0) => none
    :exited(code) => :exited(code)
    :killed(signal) => :killed(signal)
    :timed_out => :timed_out
    :not_runnable => :not_started("not a program")
    :failed(cause) => :not_started("{cause}")
    :needs_terminal => :stopped_by_terminal
    :too_large | :canceled => panic("a module has no output limit, and is never canceled")
  }
}

fn Processes.read_output(edit self, module: Size, bytes: [u8]) {
  edit unread = @unread.get_or_insert(module, [])
  unread.extend(bytes)
  end = unread.find_last('\n') else return
  for line in unread[..end].split('\n') { @replies.push_back((module, protocol.parse_reply(line))) }
  unread.remove_range(0, end + 1)
}

// A last line with no ending is never read, since its time may have lost some digits.
fn Processes.finish(edit self, module: Size, status: exec.ExitStatus) -> Event {
  spec ends_mid_line = (old @unread).get(module) is some(bytes) and not bytes.is_empty()
  claim result is :ended(fault) and (fault is none) == (status is :exited(0) and not ends_mid_line)

  is_cut_short = @unread.swap_remove(module) is some(rest) and not rest.is_empty()
  :ended(fault_of(status) else if is_cut_short { :bad_reply } else { none })
}

pub Processes is Field {
  fn start(edit self, module: Size, hardware: Hardware) -> Field.start {
    options = exec.Start {
      input: :pipe,
      output: :pipe,
      error: :inherit,
      input_permit: exec.any_input(),  // A module reads its input as data, and not as code.
    }

    is_new = @children.add(module, exec.start(module_command(hardware), options), @timeout)
    if not is_new { panic("a module is started once") }
    :done
  }

  fn send(edit self, module: Size, message: Message) -> Field.send {
    // A message that's reported as queued was queued, once, for that module's process.
    claim before Children<Size>.send(_, child, bytes) {
      child == module and bytes == message.line().bytes
    }

    claim Children<Size>.send.calls.size == 1
    claim (result is :queued) == (Children<Size>.send returned :queued)

    match @children.send(module, message.line()) {
      :queued => {
        if message is :disarm { @children.close(module) }
        :queued
      }
      :full => :full
      :closed => :closed
    }
  }

  fn next_event(edit self) -> Field.next_event {
    // A module ends without a fault only if its own process exited with 0.
    claim if result is :event(module, :ended(none)) {
      last Children<Size>.next returned some(:exited(child, outcome))
        and child == module
        and outcome.status is :exited(0)
    }

    loop {
      if @replies.pop_front() is some((module, line)) {
        return :event(module, if line is some(reply) { :replied(reply) } else { :garbled })
      }

      match take @children.next() {
        some(:output(module, bytes)) => @read_output(module, bytes)
        some(:error(_, _)) => panic("a module's errors aren't piped")
        some(:writable(module)) => return :event(module, :ready)
        some(:exited(module, outcome)) => return :event(module, @finish(module, outcome.status))
        none => {
          if tasks.is_canceled() { return :canceled }
          @children.wait()
        }
      }
    }
  }
}
