// Counts how each job was settled. Every id that's given out has to be settled exactly once.

pub type Ledger { settled: List<Int> }

pub fn Ledger.new() -> Ledger { Ledger { settled: [] } }

pub fn Ledger.new_id(edit self) -> Int {
  @settled.push(0)
  @settled.size - 1
}

pub fn Ledger.settle(edit self, id: Int) { @settled[id] += 1 }

pub fn Ledger.mistakes(self) -> Int { @settled.count(times => times != 1) }

pub locked port Book = Ledger { new_id, settle, mistakes }
