// The cones in one van. Other modules can only load and sell them.

pub const capacity = 240

pub type Freezer {
  pub readonly loaded: Int = 0,
  pub readonly sold: Int = 0,
  pub readonly aboard: Int = 0,
}
  claim @loaded == @sold + @aboard
  claim 0 <= @aboard <= capacity

pub fn Freezer.new() -> Freezer { Freezer {} }

pub fn Freezer.fill(edit self) {
  claim @aboard == capacity and @sold == old @sold

  @loaded += capacity - @aboard
  @aboard = capacity
}

pub fn Freezer.sell(edit self) {
  proved require @aboard > 0
  claim @sold == old @sold + 1 and @loaded == old @loaded

  @aboard -= 1
  @sold += 1
}
