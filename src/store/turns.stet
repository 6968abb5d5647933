// How runs take turns at a ledger. The log refuses to open while another run has it, so they wait
// at the folder's lock first: questions together, and each change alone.
//
// That lock doesn't serve them in order, and questions that overlap would never leave it free. So a
// change that has to wait also locks a gate, which stops any more questions from joining in.
import io

// This file is empty. It's only there if a change has ever had to wait.
fn gate_in(folder: Path) -> Path { "{folder}/waiting" }

internal fn wait_to_change(folder: Path) -> io.Lock {
  io.lock("{folder}/", 0s) catch io.Error { reason: :busy, .. } {
    _gate = io.lock(gate_in(folder))
    io.lock("{folder}/")
  }
}

internal fn wait_to_read(folder: Path) -> io.Lock {
  pass_gate(folder)
  io.lock("{folder}/", shared: true)
}

// This lets go at once, so that questions can't keep a change from locking the gate either.
fn pass_gate(folder: Path) {
  gate = io.open(gate_in(folder)) catch io.Error { reason: :missing, .. } { return }
  gate.lock(shared: true)
}
