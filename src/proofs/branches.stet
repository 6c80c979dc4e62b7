// Relates an arm's row of lowered sweeps to its children and their ties.
part of branches

// `lowered` is the child's sweep as it hangs from this tie, starting at `first_layer`.
spec fn is_placed(child: Branch, tie: Tie, lowered: Sweep, first_layer: Int) -> Bool {
  top = first_layer * sweeps.layer_height
  lowered.radii.size > 0
    and drop(child, tie) >= top
    and depth(child, tie) == top + lowered.depth()
    and every y in 0..depth(child, tie) { reach(child, tie, y) <= lowered.radius_at(y - top) }
}

// The string starts on the bar at `x`, and its length suits the step.
spec fn is_tied_at(bar: Bar, x: Int, tie: Tie, settings: Settings) -> Bool {
  tie.hole.x == x
    and (if 0 <= x <= bar.span { 0 <= tie.hole.y <= bar.exact_height() })
    and is_in_steps(tie.length, settings)
}

proof fn children_stay_apart(
  a: Branch,
  a_tie: Tie,
  a_lowered: Sweep,
  b: Branch,
  b_tie: Tie,
  b_lowered: Sweep,
  first_layer: Size,
  gap: Int,
) {
  require is_placed(a, a_tie, a_lowered, first_layer)
    and is_placed(b, b_tie, b_lowered, first_layer)
  require sweeps.are_apart(a_lowered, b_lowered, b_tie.hole.x - a_tie.hole.x, gap)
    or sweeps.are_apart(b_lowered, a_lowered, a_tie.hole.x - b_tie.hole.x, gap)
  claim stay_apart(a, a_tie, b, b_tie, gap)
}
