// A bird's count toward noticing the wren on its back. The screen shows all of it.

pub type Patience = Size where it >= 1

// A bird that has noticed her is wary, and won't carry her until its count is back at 0.
pub type Suspicion {
  pub readonly count: Size = 0,
  pub readonly limit: Patience,
  pub readonly is_wary: Bool = false,
}
  claim @count <= @limit
  claim if @count == @limit { @is_wary }
  claim if @count == 0 { not @is_wary }

pub fn Suspicion.new(limit: Patience) -> Suspicion { Suspicion { limit } }

pub fn Suspicion.grow(edit self, amount: Size) {
  @count = min(@count + amount, @limit)
  @is_wary = @count == @limit
}

pub fn Suspicion.fade(edit self) {
  if @count > 0 { @count -= 1 }
  if @count == 0 { @is_wary = false }
}
