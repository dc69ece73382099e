// try statements.
part of tracer

fn Tracer.run_attempt(edit self, attempt: Attempt) {
  if attempt.cleanup.is_empty() { return @run_with_handlers(attempt) }

  mark = @memory.mark()
  exits = @catch_jumps(Jump.all, (edit tracer) => tracer.run_with_handlers(attempt))
  finished = @outcome(mark)
  for jump, group in exits.group_by(exit => exit.jump) {
    value = @merge(mark, group.map(exit => exit.outcome))
    @run_block(attempt.cleanup)
    @jump(jump, value)
  }

  _ = @merge(mark, finished)
  @run_block(attempt.cleanup)
}

fn Tracer.run_with_handlers(edit self, attempt: Attempt) {
  if attempt.handlers.is_empty() { return @run_block(attempt.body) }

  mark = @memory.mark()
  raised = @catch_jumps([:raising], (edit tracer) => {
    tracer.catchers[tracer.catchers.size - 1].watched_frames = tracer.frames.size
    tracer.run_block(attempt.body)

    // A call may fail after it has done most of its work.
    if attempt.body.last() is some(:evaluate(_)) { tracer.may_raise() }
  })

  @run_block(attempt.on_success)
  succeeded = @outcome(mark)
  _ = @merge(mark, raised.map(exit => exit.outcome))
  _ = @fork(attempt.handlers.size, (edit tracer, index) => {
    tracer.run_block(attempt.handlers[index])
    []
  })

  _ = @merge(mark, succeeded + @outcome(mark))
}

// Any statement in a try's body may raise, so its handlers can start from before each one.
fn Tracer.may_raise(edit self) {
  depth = @frames.size
  at = @catchers.find_last_where(catcher => catcher.watched_frames == depth) else return
  @add_exit(at, :raising, [])
}
