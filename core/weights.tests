type Amount = Int where 0 <= it <= 5
type Step = push | set(u8, Amount) | remove(u8)

fn expect_same(weights: Weights, model: [Int]) {
  var offset = 0
  for position, weight in model {
    expect weights.weight(position) == weight
    for _ in 0..weight {
      expect weights.position_at(offset) == position
      offset += 1
    }
  }
}

test "it agrees with a plain list" (first_size: u8, steps: List<Step>) {
  var weights = Weights.new(), model = List<Int>()
  for position in 0..Int(first_size) {
    weights.push_zero()
    weights.add(position, position % 3)
    model.push(position % 3)
  }

  for step in steps {
    match step {
      :push => {
        weights.push_zero()
        model.push(0)
      }
      :set(pick, weight) => if not model.is_empty() {
        position = Int(pick) % model.size
        weights.add(position, weight - model[position])
        model[position] = weight
      }
      :remove(pick) => if not model.is_empty() {
        position = Int(pick) % model.size
        weights.swap_remove(position)
        _ = model.swap_remove(position)
      }
    }

    expect_same(weights, model)
  }
}
