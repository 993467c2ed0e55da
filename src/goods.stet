// The goods that are traded, which are counted in crates.
import ./river { Kingdom }

pub table Good | maker: Kingdom {
  wool         | :quibble
  amber        | :quibble
  salt         | :cavil
  silk         | :cavil
}

pub const good_count = 4

// Some crates of each good.
pub data Load { crates: [Size; good_count] = [0; good_count] }

pub fn Load.count(self, good: Good) -> Size { @crates[Int(good)] }

pub fn Load.total(self) -> Int {
  @count(:wool) + @count(:amber) + @count(:salt) + @count(:silk)
}

pub fn Load.is_empty(self) -> Bool { @total() == 0 }

pub fn Load.plus(self, other: Load) -> Load {
  claim every good: Good { result.count(good) == @count(good) + other.count(good) }

  var sum = self
  for index in 0..good_count { sum.crates[index] += other.crates[index] }
  sum
}

pub fn Load.add_crate(edit self, good: Good) { @crates[Int(good)] += 1 }

pub fn Load.remove_crate(edit self, good: Good) {
  require @count(good) > 0

  @crates[Int(good)] -= 1
}

// Whether `after` differs from `before` by just this many crates of this good.
pub spec fn differs_by(before: Load, after: Load, good: Good, crates: Int) -> Bool {
  every other: Good {
    after.count(other) == before.count(other) + if other == good { crates } else { 0 }
  }
}

// As in "3 wool, 1 silk".
pub fn Load.describe(self) -> Text {
  Good.all.filter(good => @count(good) > 0).map(good => "{@count(good)} {good.name}").join(", ")
}

expect Load { crates: [3, 0, 0, 1] }.describe() == "3 wool, 1 silk"
