type Step = mark(u8) | insert(u8) | remove(u8) | clear

test "the marks agree with a plain list of flags" (steps: List<Step>) {
  var marks = Marks.new(8), model = List.filled(8, true)
  for step in [Step.clear].list() + steps {
    match step {
      :mark(n) if not model.is_empty() => {
        marks.mark(Int(n) % model.size)
        model[Int(n) % model.size] = true
      }
      :remove(n) if not model.is_empty() => {
        marks.remove(Int(n) % model.size)
        model.remove(Int(n) % model.size)
      }
      :mark(n) | :remove(n) | :insert(n) => {
        marks.insert(Int(n) % (model.size + 1))
        model.insert(Int(n) % (model.size + 1), true)
      }
      :clear => {
        marks.clear(marks.positions())
        model.fill(false)
      }
    }

    pending = List.filled_by(model.size, at => at).filter(at => model[at])
    expect marks.positions() == pending and marks.count == pending.size
  }
}
