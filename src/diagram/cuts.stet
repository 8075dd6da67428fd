// The spec's central rule: which of a scene's cuts are flagged.
//
// Verdicts are never stored. They're worked out from the diagram each time, so none can be stale.
part of diagram

// Cut 1 goes from the first shot to the second. `line` is the one that it's judged against.
pub data Cut {
  number: Int,
  outgoing: read Shot,
  incoming: read Shot,
  line: Frozen<Line>,
  verdict: Verdict,
}

// The cuts at which the camera jumps across the line, in shooting order.
pub fn Diagram.flagged_cuts(self) -> List<Cut> {
  claim every cut in result { @jumps_after(cut.number - 1) }
  claim every i in 0..@shots.size {
    if @jumps_after(i) { result.any(cut => cut.number == i + 1) }
  }

  claim every cut in result {
    cut.outgoing == @shots[cut.number - 1] and cut.incoming == @shots[cut.number]
  }

  claim every i in 1..result.size { result[i - 1].number < result[i].number }

  @cuts().filter(cut => cut.verdict is :flagged)
}

// Whether the cut after the shot at index `i` jumps the line, as that stands at the cut.
pub spec fn Diagram.jumps_after(self, i: Int) -> Bool {
  0 <= i < @shots.size - 1
    and @line_after(i + 1) is some(line)
    and axis.jumps(line.axis(), @shots[i].camera, @shots[i + 1].camera)
}

// Every cut, in shooting order. There's nothing to judge until the axis has been drawn.
pub fn Diagram.cuts(self) -> List<Cut> {
  claim result.size == if @has_axis() { max(@shots.size - 1, 0) } else { 0 }
  claim every i, cut in result {
    cut.number == i + 1 and cut.outgoing == @shots[i] and cut.incoming == @shots[i + 1]
  }

  claim every i, cut in result { (cut.verdict is :flagged) == @jumps_after(i) }
  claim every cut in result {
    @line_after(cut.number) == cut.line.value
      and cut.verdict == cut.line.axis().judge(cut.outgoing.camera, cut.incoming.camera)
  }

  if not @has_axis() { return [] }
  lines = @lines()
  List.filled_by(max(@shots.size - 1, 0), i => {
    (outgoing, incoming, line) = (@shots[i], @shots[i + 1], lines[i + 1])
    verdict = line.axis().judge(outgoing.camera, incoming.camera)
    Cut { number: i + 1, outgoing, incoming, line, verdict }
  })
}

// The harm: a walk or turn reaches back, and changes the verdict on a cut before its shot. Each of
// the four edits that set or remove one claims what this requires.
pub proof fn earlier_cuts_stand(was: Diagram, now: Diagram, index: Int) {
  require now.differs_only_in_action(was, index) and was.has_axis()

  claim every i in 0..index { now.cuts()[i].verdict == was.cuts()[i].verdict }
}
