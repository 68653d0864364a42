// Which of a calculation's variables are the items of lists. A list is a run of variables, and is
// known by the address of its first.
import ./calculation { Variable, max_variables }
import ./cpu { Address }
import ./word { Word }

// `owners` has an entry for each variable, which is the list that it's an item of, if any.
pub data Lists { owners: List<Variable?> = [] }
  where owners.size <= max_variables and every at, owner in owners {
    if owner is some(list) { list == at or (list < at and owners[at - 1] == list) }
  }

pub fn Lists.owner(self, address: Address) -> Variable? { try @owners.get(address) }

// Returns where an item is, or none if the index is outside the list.
pub fn Lists.item(self, list: Address, index: Word) -> Variable? {
  address = Int(list) + index
  if @owners.get(address) is some(owner) and owner == list { u16(address) } else { none }
}

// The indexes that reach anything are just those from 0 to below the list's size.
pub proof fn has_just_its_items(lists: Lists, list: Address, index: Word) {
  claim lists.item(list, index)
    == if 0 <= index < lists.size_of(list) { list + index } else { none }

  if lists.item(list, index) is some(item) { has_no_gaps(lists, list, item) }
}

proof fn has_no_gaps(lists: Lists, list: Address, item: Variable) {
  decreases item
  require lists.owner(item) == list
  claim every address in list..=item { lists.owners[address] == list }

  if item > list { has_no_gaps(lists, list, item - 1) }
}

// It's 0 if no list starts at this address.
pub fn Lists.size_of(self, list: Address) -> Size {
  claim every index in 0..result { @owners.get(list + index) is some(owner) and owner == list }
  claim not (@owners.get(list + result) is some(owner) and owner == list)

  var size = 0
  while @owners.get(list + size) is some(owner) and owner == list { size += 1 }
  size
}
