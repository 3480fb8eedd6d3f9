part of battery

// Weighing the glider again after a move gives the load that the search judged, and the same
// target.
proof fn foresees_verdict(design: Design, whole: Load, target: Target, move: Move) {
  require move.index < design.items.size
  require target_for(design.airframe, design.margin) == target and weigh(design) == whole
  claim if verdict(with_move(design, move)) returns outcome {
    (outcome == :balanced) == would_balance(design, whole, target, move)
  }
}
