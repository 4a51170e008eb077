test "three templates are refused exactly when one waits for itself" {
  needs = List.filled_by(3, _ => [Size(0), 1, 2].filter(_ => each(false, true)))
  templates = needs.map(prerequisites => Template { name: "t", command: "true", prerequisites })
  has_cycle = [Size(0), 1, 2].any(
    a => needs[a].any(b => b == a or needs[b].any(c => c == a or needs[c].has(a)))
  )

  if has_cycle {
    expect Plan.new(templates) fails graph.Cycle { .. }
  } else {
    expect Plan.new(templates).templates == templates
  }
}
