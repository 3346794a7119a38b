import ./fixtures { pins_of }

fn starts_of(pins: Pins) -> List<Edge?> { List.filled_by(4, yarn => pins.at(yarn)) }

test "a pin out of order is refused by the nearest in its way, and an equal one isn't" {
  var pins = pins_of([none, 50, 60, none, 250, 260])
  expect pins.set(3, 40) fails Clash { yarn: 2, pin: 60 }
  expect pins.set(3, 270) fails Clash { yarn: 4, pin: 250 }
  expect pins.pinned() == [1, 2, 4, 5]
  pins.set(3, each(60, 250))
  expect pins.pinned() == [1, 2, 3, 4, 5]
}

test "a pin isn't in its own way" {
  var pins = pins_of([none, 50])
  pin: Edge = each(40, 60)
  pins.set(1, pin)
  expect starts_of(pins) == [none, pin, none, none]
}

test "removing a yarn takes one pin, and putting it back restores that" {
  var pins = pins_of([none, 50, 150, 250])
  (yarn, taken, second, third) =
    each((0, 50, 150, 250), (1, 50, 150, 250), (2, 150, 50, 250), (3, 250, 50, 150))
  expect pins.remove_yarn(yarn) == taken
  expect starts_of(pins) == [none, second, third, none]
  pins.insert_yarn(yarn, taken)
  expect starts_of(pins) == [none, 50, 150, 250]
}

test "a yarn comes back without a pin that's no longer in order" {
  var pins = pins_of([none, 50, 250])
  taken = pins.remove_yarn(1)
  pins.set(1, 40)
  pins.insert_yarn(1, taken)
  expect starts_of(pins) == [none, none, 40, none]
}

test "saved pins that are out of order can't be read" {
  expect json.try_decode<Pins>(`{"starts": [50, null, 50]}`) == pins_of([none, 50, none, 50])
  expect json.try_decode<Pins>(`{"starts": [50, null, 49]}`) is none
}
