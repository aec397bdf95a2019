test fault_of {
  :exited(0)        => none
  :exited(3)        => :exited(3)
  :killed(9)        => :killed(9)
  :timed_out        => :timed_out
  :needs_terminal   => :stopped_by_terminal
  :not_runnable     => :not_started("not a program")
  :failed(:missing) => :not_started("no such file or folder")
}

type Few = Int where 0 <= it <= 2

// A none among the lines is one that's unreadable. Each read takes some bytes of one module's.
test "each module's lines are read once and in order, however they're split and mixed" (
  lines: [List<Reply?>; 3],
  reads: [(Few, u8)],
) {
  var outputs = lines.map(own => own.map(line => line?.line() else "?\n").join("").into_bytes())
  var field = Processes(1s)
  for (module, size) in reads {
    piece = copy outputs[module].first_items(size % 40)
    field.read_output(module, piece)
    outputs[module].remove_range(0, piece.size)
  }

  for module, rest in outputs { field.read_output(module, rest) }
  for module, own in lines {
    expect field.replies.filter(reply => reply.0 == module).map(reply => reply.1) == own
    expect field.finish(module, :exited(0)) == :ended(none)
  }
}
