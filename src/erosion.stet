// When a bank gives way. A Bank holds all that decides this, apart from the height of the flood,
// and it's also what the player sees on inspecting one.

// How hard the current swings toward a bank. It's below 0 on the inside of a bend.
pub type Bend = Int where min_bend <= it <= max_bend
pub const min_bend = -2
pub const max_bend = 4

// Rock has no strength to measure, since it never wears.
pub table Soil | strength: u8? {
  sand         | 5
  loam         | 8
  clay         | 12
  rock         | none
}

pub table Flood | surge: u8 {
  low           | 0
  usual         | 1
  high          | 3
}

pub data Bank { bend: Bend, soil: Soil, roots: u8, wear: Size }

// How much wear it takes to bring the bank down.
pub fn Bank.strength(self) -> Int? { Int(try @soil.strength) + @roots }

// The wear that a flood adds. If it's below 0, slack water is building the bank up again.
pub fn Bank.scour(self, flood: Flood) -> Int { @bend + flood.surge }

pub fn Bank.gives_way(self, flood: Flood) -> Bool {
  claim result
    == (@soil.strength is some(soil)
      and @bend + flood.surge > 0
      and @wear + @bend + flood.surge >= soil + @roots)

  strength = @strength() else return false
  @scour(flood) > 0 and @wear + @scour(flood) >= strength
}

// A bank that has given way stays broken, so it goes again at the next scour unless roots bind it.
pub fn Bank.wear_after(self, flood: Flood) -> Size {
  claim result
    == if @soil.strength is some(full) {
      if @gives_way(flood) { Int(full) } else { max(@wear + @bend + flood.surge, 0) }
    } else {
      0
    }

  soil = @soil.strength else return 0
  if @gives_way(flood) { Size(soil) } else { max(@wear + @scour(flood), 0) }
}

// These two follow from the claim on `gives_way`. They stay because that one only restates the
// rule, and these would catch a change to the rule or its figures that harmed the player.

// A bank that holds would also hold with more roots, firmer soil, a gentler bend, less wear or a
// lower flood. So nothing that the player does to protect a bank can bring it down.
pub proof fn a_safer_bank_holds(bank: Bank, flood: Flood, safer: Bank, lower: Flood) {
  require safer.roots >= bank.roots, Int(safer.soil) >= Int(bank.soil)
  require safer.bend <= bank.bend, safer.wear <= bank.wear, Int(lower) <= Int(flood)
  claim if not bank.gives_way(flood) { not safer.gives_way(lower) }
}

// No flood takes rock, or the inside of a bend that has no wear.
pub proof fn sound_ground_holds(bank: Bank, flood: Flood) {
  require bank.soil == :rock or (bank.bend <= 0 and bank.wear == 0)
  claim not bank.gives_way(flood)
}
