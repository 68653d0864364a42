// Which of a calculation's variables are the items of lists. A list is a run of variables, and is
// known by the address of its first.
import ./calculation { Variable, max_variables }
import ./cpu { Address }
import ./word { Word }

// `owners` has an entry for each variable, which is the list that it's an item of, if any.
pub data Lists { owners: List<Variable?> = [] } where owners.size <= max_variables

pub fn Lists.owner(self, address: Address) -> Variable? { try @owners.get(address) }

// Returns where an item is, or none if the index is outside the list.
pub fn Lists.item(self, list: Address, index: Word) -> Variable? {
  address = Int(list) + index
  if @owners.get(address) is some(owner) and owner == list { u16(address) } else { none }
}

// It's 0 if no list starts at this address.
pub fn Lists.size_of(self, list: Address) -> Size {
  var size = 0
  while @owners.get(list + size) is some(owner) and owner == list { size += 1 }
  size
}
