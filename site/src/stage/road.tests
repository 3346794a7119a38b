import ./layout { tall, wide }

test "equal lengths of yarn cover equal lengths of road, round the bends too" {
  road = each(wide.road, tall.road)
  for step in 0..500 {
    covered = road.point(F64(step) / 500.0).distance_to(road.point(F64(step + 1) / 500.0))
    expect covered.is_near(road.length() / 500.0, road.length() / 500.0 * 0.04)
  }
}

test "a pointer beside the road finds its place on it" {
  share = each(0.0, 0.33, 0.5, 1.0)
  expect wide.road.nearest_share(wide.road.point(share, aside: 15.0)).is_near(share, 0.001)
}

test "the road is numbered in round steps, at their true places" {
  expect marks(35.0).filter_map(mark => mark.distance)[..3] == [0.0, 2.0, 4.0]
  expect marks(1000.0).has(Mark { share: 0.25, distance: 250.0 })
  expect marks(0.3).last() == Mark { share: 1.0, distance: 0.3 }
}
