fn move(old_page: u32, new_page: u32) -> Notice {
  Notice { tag: 0, old_name: Name.at(old_page, 1), new_name: Name.at(new_page, 1) }
}

test "a name is followed through several moves, until its own notice is removed" {
  var table = Forwarding.new(2)
  table.push(move(1, 2))
  table.push(move(2, 3))
  expect table.is_full() and table.follow(Name.at(1, 1)) == Name.at(3, 1)

  table.remove_oldest()
  expect table.follow(Name.at(1, 1)) == Name.at(1, 1)
  expect table.follow(Name.at(2, 1)) == Name.at(3, 1)
}

type SmallLimit = Int where 1 <= it <= 6
type Step = move_first | move_second | move_third | remove

test "the table agrees with a plain list" (limit: SmallLimit, steps: List<Step>) {
  var table = Forwarding.new(limit), model = List<Notice>()
  var places: List<u32> = [0, 1, 2], next_page: u32 = 3
  for step in steps + steps + steps {
    if step is :remove {
      if model.is_empty() { continue }
      table.remove_oldest()
      model.remove(0)
    } else if model.size < limit {
      notice = move(places[Int(step)], next_page)
      table.push(notice)
      model.push(notice)
      places[Int(step)] = next_page
      next_page += 1
    }

    expect table.size == model.size and table.is_full() == (model.size == limit)
    for position in -1..=limit { expect table.get(position) == model.get(position) }
    for page in 0..next_page {
      var expected = Name.at(u32(page), 1)
      for notice in model {
        if notice.old_name == expected { expected = notice.new_name }
      }

      expect table.follow(Name.at(u32(page), 1)) == expected
    }
  }
}
