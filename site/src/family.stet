// Where each cub is, and what their mother weighs with the one that she's carrying.

pub const fox_kilos = 6

pub table Cub | title: Str | kilos: Int {
  pip         | "Pip"      | 1
  sorrel      | "Sorrel"   | 2
  bramble     | "Bramble"  | 3
  rowan       | "Rowan"    | 4
  dumpling    | "Dumpling" | 5
}

pub type Whereabouts = waiting | carried | home

pub data Member { cub: Cub, whereabouts: Whereabouts }

pub type Family { pub readonly members: List<Member> }
  // She has only one mouth.
  claim @members.count(member => member.whereabouts == :carried) <= 1

pub fn Family.new(litter: [Cub]) -> Family {
  Family { members: litter.map(cub => Member { cub, whereabouts: :waiting }) }
}

pub fn Family.carried(self) -> Cub? {
  @members.first_where(member => member.whereabouts == :carried)?.cub
}

// What she weighs with any cub. `Game.load` adds the fish, to give what the ice has to bear.
pub fn Family.load(self) -> Int {
  claim every member in @members {
    if member.whereabouts == :carried { result == fox_kilos + member.cub.kilos }
  }

  claim if @members.all(member => member.whereabouts != :carried) { result == fox_kilos }

  fox_kilos + (@carried()?.kilos else 0)
}

// The most that some floe will have to bear before every cub is home.
pub fn Family.heaviest_load_to_come(self) -> Int {
  claim every member in @members {
    member.whereabouts == :home or result >= fox_kilos + member.cub.kilos
  }

  claim @is_all_home() or any member in @members {
    member.whereabouts != :home and result == fox_kilos + member.cub.kilos
  }

  away = @members.filter(member => member.whereabouts != :home)
  fox_kilos + (away.map(member => member.cub.kilos).max() else 0)
}

pub fn Family.home_count(self) -> Size { @members.count(member => member.whereabouts == :home) }

pub fn Family.is_all_home(self) -> Bool { @members.all(member => member.whereabouts == :home) }

// Returns the cub, or none if it isn't waiting or her mouth is full.
pub fn Family.pick_up(edit self, index: Size) -> Cub? {
  claim @home_count() == old @home_count()

  if @carried() is not none or @members[index].whereabouts != :waiting { return none }
  @members[index].whereabouts = :carried
  @members[index].cub
}

// Returns the cub that she has brought home, if she was carrying one.
pub fn Family.put_down(edit self) -> Cub? {
  claim result == old @carried()
  claim @home_count() == old @home_count() + Int(result is not none)

  index = try @members.find_where(member => member.whereabouts == :carried)
  @members[index].whereabouts = :home
  @members[index].cub
}

test "she carries one cub at a time, and only that one adds to her weight" {
  var family = Family([:pip, :rowan])
  expect family.load() == 6 and family.put_down() is none
  expect family.pick_up(1) == :rowan and family.pick_up(0) is none
  expect family.load() == 10 and family.heaviest_load_to_come() == 10

  expect family.put_down() == :rowan and family.pick_up(1) is none
  expect family.load() == 6 and family.heaviest_load_to_come() == 7
  expect not family.is_all_home()

  expect family.pick_up(0) == :pip and family.put_down() == :pip
  expect family.is_all_home()
}
