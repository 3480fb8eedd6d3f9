part of battery

// Weighing the glider again after a move gives the load that the search judged, and the same
// target.
proof fn foresees_verdict(design: Design, whole: Load, target: Target, move: Move) {
  require move.index < design.items.size
  require target_for(design.airframe, design.margin) == target and weigh(design) == whole
  claim if verdict(with_move(design, move)) returns outcome {
    (outcome == :balanced) == would_balance(design, whole, target, move)
  }

  moved = with_move(design, move)
  item = design.items[move.index]
  prove moved.airframe == design.airframe and moved.margin == design.margin
  prove target_for(moved.airframe, moved.margin) == target
  prove if weigh(moved) returns load { load.micrograms == whole.micrograms }
  prove if weigh(moved) returns load {
    load.moment == whole.moment + item.grams.units * 100_000 * (move.to.row - item.cell.row) * 1000
  }
}
