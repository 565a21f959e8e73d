// A role may do all that a lower one may. Accounts are saved with the rank, so don't renumber them.
pub table Role | rank: Int {
  technician   | 0
  senior       | 1
  owner        | 2
}
