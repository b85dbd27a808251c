import ../measures { Measure }

// Its summary is the items themselves, so any summary that's stale or out of order shows.
pub data Spelling {}

pub const spelling = Spelling {}

pub Spelling is Measure {
  Item = u8
  Summary = List<u8>

  fn identity(self) -> List<u8> { [] }
  fn of(self, item: u8) -> List<u8> { [item] }
  fn combine(self, left: List<u8>, right: List<u8>) -> List<u8> { left + right }
}
