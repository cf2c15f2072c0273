// The rows that are woven to study the loom, and the yarn that they cost.
part of game

pub fn Game.yarn_left(self) -> Int {
  // Each row of the sampler is paid for once, and nothing is borrowed while there's yarn left.
  claim @sampler.size + result == @puzzle.yarn() + @yarn_borrowed()
  claim min(result, @yarn_borrowed()) == 0

  max(@puzzle.yarn() - @sampler.size, 0)
}

// An empty bobbin doesn't stop the player, who borrows more.
pub fn Game.yarn_borrowed(self) -> Int { max(@sampler.size - @puzzle.yarn(), 0) }

pub fn Game.weave_sample(edit self, pressed: Pedals) {
  spec is_tried = old @stage == :studying and can_press(old @puzzle.pedals, pressed)
  spec is_paid_for = is_tried and not old @sampler.has(pressed)
  claim @sampler == if is_paid_for { old @sampler + [pressed] } else { old @sampler }
  claim if is_tried {
    @news == if is_paid_for { News.sampled(pressed) } else { :sampled_before(pressed) }
  }

  claim identical(self, Game { ..old self, sampler: @sampler, news: @news })

  if @stage != :studying or not can_press(@puzzle.pedals, pressed) { return }
  if @sampler.has(pressed) {
    @news = :sampled_before(pressed)
    return
  }

  @sampler.push(pressed)
  @news = :sampled(pressed)
}
