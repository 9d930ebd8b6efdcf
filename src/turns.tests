// The verdict on a turn that may start from 100 until just before 110.
fn verdict(paused_until: Int, seen_at: Int, now: Int) -> Verdict {
  request = Request { cost: 1, limits: ["a"], grace: 10 }
  turn = Turn { id: 1, request, at: 100, cause: none, is_taken: true }
  limits: List<Limit> = [
    Limit { name: "a", amount: 1, window: 1, paused_until },
    Limit { name: "other", amount: 1, window: 1, paused_until: 999 },
  ]
  Ticket.of(turn, limits).verdict(seen_at, now)
}

test verdict {
  0, 99, 99     => :wait(100)
  0, 99, 100    => :wait(100)
  0, 100, 100   => :go
  0, 100, 109   => :go
  0, 100, 110   => :missed
  105, 100, 100 => :wait(105)
  105, 105, 105 => :go
  110, 100, 100 => :missed
}
