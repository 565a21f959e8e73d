// Counts the boards that some dumps came from. Two reads of one board agree on its calibration, so
// they mustn't pass for two boards.
import graph
import ./dump { Dump }

// Dumps that share a serial or their bytes count once, and so do those that other dumps link.
pub fn count(dumps: [Dump]) -> Int {
  first_reads = first_read_of_each(dumps)
  var boards = 0
  for at, first in first_reads {
    if first == at { boards += 1 }
  }

  boards
}

// Returns, for each dump, the position of the first dump of its board.
fn first_read_of_each(dumps: [Dump]) -> List<Size> {
  var boards = graph.UnionFind(), by_checksum = Map<Text, Size>(), by_serial = Map<Text, Size>()
  for at, read in dumps {
    if by_checksum.put(read.sha256, at) is some(earlier) { _ = boards.union(earlier, at) }
    serial = read.serial else continue
    if by_serial.put(serial, at) is some(earlier) { _ = boards.union(earlier, at) }
  }

  boards.labels(dumps.size)
}
