// Which table ends when too many are deserted, which means that everyone at them is away.
import addr { Addr }

// A table counts against the address of its last player to drop. Its number is higher than that of
// any table which was deserted before it.
pub data DesertedTable { name: Text, address: Addr?, number: Int }

spec fn count_at(tables: [DesertedTable], address: Addr?) -> Int {
  tables.count(deserted => deserted.address == address)
}

pub fn choose_to_end(tables: [DesertedTable]) -> DesertedTable {
  require not tables.is_empty()
  claim tables.has(result)

  // No table ends while another address has more.
  claim every other in tables {
    count_at(tables, other.address) <= count_at(tables, result.address)
  }

  // Of those whose addresses have the most, it's the last to have been deserted.
  claim every other in tables {
    count_at(tables, other.address) < count_at(tables, result.address)
      or other.number <= result.number
  }

  var counts = Map<Addr?, Int>()
  for at, deserted in tables {
    invariant every address: Addr? {
      (counts.get(address) else 0) == count_at(tables[..at], address)
    }

    counts.increment(deserted.address)
  }

  tables.max_by(
    deserted => (counts.get(deserted.address) else panic("it was counted"), deserted.number)
  ) else panic("there's a table")
}
