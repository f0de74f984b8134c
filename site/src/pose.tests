import ./samples { all_green, half_moon, plant_of, streaked }

test "turning to a bud brings it to the front, with its cells on either side of the middle" {
  index = each(0..3)
  plant = plant_of([streaked, half_moon, all_green])
  joint = joints(plant, Stance { turn: turn_to_face(index) })[index]
  expect joint.bud_center().x.is_near(joint.center.x, 0.001) and joint.angle.is_near(0.0, 0.001)
  expect joint.sleeve(0.0, 9.0).angle_of(15) < 0.0 < joint.sleeve(0.0, 9.0).angle_of(16)
}

test "a stripe runs straight on past a node" {
  joint = joints(plant_of([streaked]), Stance { turn: 0.3 })[0]
  (below, above) = (joint.sleeve(-9.0, 0.0), joint.tube_to(joint.next_center(), joint.node.stem))
  for place in 0..32 {
    continued = (place + 20) % 32
    expect below.upper[place] == above.lower[continued]
    expect below.angle_of(place).is_near(above.angle_of(continued), 0.001)
  }
}

test "however the plant is turned, a shoot starts within the stem, and no higher than its node" {
  var plant = plant_of([half_moon])
  _ = plant.cut_above(0)
  stance = Stance { turn: F64(each(0..32)) * cell_angle }
  joint = joints(plant, stance)[0]
  for side in [-pi / 2.0, pi / 2.0] {
    foot = spear(plant, joint, stance).surface(side, 0.0)
    expect (foot.x - joint.center.x).abs() <= stem_radius and foot.y >= joint.center.y
  }
}

test "a tap on a bud finds its node, even with a leaf in front, and one on the wall finds none" {
  plant = plant_of(List.filled(8, half_moon))
  stance = Stance { turn: F64(each(0..32)) * cell_angle }
  for index, joint in joints(plant, stance) {
    expect node_at(plant, stance, joint.bud_center()) == index
  }

  expect node_at(plant, stance, Point { x: 280.0, y: 100.0 }) is none
}
