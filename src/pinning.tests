import random

import ../tests/support/inputs { Sample }
import ../tests/support/samples { stiff_sample }

// The slow way, which settles every branch again.
fn can_meet(branches: [Branch], usual: [Placement], wishes: [Wish]) -> Bool {
  var pinning = Pinning(branches, usual, wishes)
  for id in reverse 0..branches.size {
    (first, last) = pinning.free_tracks(id)
    if first > max(last, 0) { return false }
    pinning.settle(id)
    if pinning.wishes[id].pins.both() and pinning.flexes[id] is :rigid { return false }
  }

  true
}

test "the ledger admits a pin just when settling would meet them all" (seed: u64) {
  var rng = random.new(seed)
  sample = stiff_sample(edit rng)
  layout = Sample { ..sample, hints: sample.hints.filter(hint => hint is :keep(_, _)) }.layout()
  branches = layout.nodes.map(node => Branch { kind: node.kind, children: node.children })
  usual = layout.nodes.map(node => node.horizontal)

  var wishes = usual.map(node => Wish { is_kept: node.is_kept })
  for hint in sample.hints {
    if hint is :pin(box, :left) { wishes[layout.node_of_box[box]].pins.start = true }
  }

  without_end_pins = copy wishes
  var ledger = Ledger(Pinning(branches, usual, without_end_pins)), boxes = copy layout.node_of_box
  rng.shuffle(edit boxes)
  for id in boxes {
    wishes[id].pins.end = true
    wishes[id].pins.end = can_meet(branches, usual, wishes)
    expect ledger.admit(id) == wishes[id].pins.end
  }
}
