// The way in to the older Python module, legacy/condo_count.py. legacy.py answers this port.
import ./input { BadLine }

// A unit as Python read it. Its share is still text, so no digit has been lost.
pub data RollRow { line: Int, id: Text, building: Text, share: Text, owners: List<Text> }

pub port Legacy {
  read_roll(text: Str) readonly -> List<RollRow> fails BadLine
}
