// How far in from the open sea the water first gets as shallow as the ledge.
fn first_shallows(reef: Reef, x: F64) -> F64 {
  var y = 0.0
  while reef.depth(x, y) > ledge_depth { y += 1.0 }
  y
}

test "a seed always makes the same reef, and another seed makes another" {
  expect Reef.generate(7) == Reef.generate(7)
  expect Reef.generate(7) != Reef.generate(8)
}

test "depths between soundings are blended, and carry on beyond the grid" {
  reef = shaped_reef((x, y) => x + 10.0 * y)
  expect reef.depth(3.0, 5.0) == 53.0
  expect reef.depth(-40.0, -40.0) == 0.0
  expect reef.depth(999.0, 1.0) == 310.0
}

test "a reef points out to sea, and lies between deep water and a beach" {
  reef = Reef.generate(each(0..12))
  (peak_x, _) = reef.peak
  for offset in [-100.0, -30.0, 30.0, 100.0] {
    x = peak_x + offset
    expect first_shallows(reef, x) > first_shallows(reef, peak_x) + 10.0
    expect reef.depth(x, 0.0) == open_sea_depth
    expect reef.depth(x, shore + 6.0) < 0.0
    for y in 0..280 by 4 { expect reef.depth(x, F64(y)) > 0.6 }
  }
}

// These are what keep a reef fair, and a break in one may spoil only one reef in hundreds.
test "no fast section is too fast, too long, after another or under a coral head" (seed: Int) {
  var rng = random.new(seed)
  arm = generate_arm(edit rng)
  ridden = arm[2..arm.size - 1]
  expect arm[..arm.size - 1].sum(section => section.length).is_near(116.0, 1e-9)
  for i, section in ridden {
    if section.sweep >= 1.35 {
      expect section.sweep <= 1.8 and section.has_head == (section.length >= 20.0)
    } else {
      expect 0.4 <= section.sweep <= 0.65 and section.length <= 23.0 and not section.has_head
      expect i == 0 or ridden[i - 1].sweep >= 1.35
    }
  }
}

test "a coral head is in the middle of its section, and is shallower than the reef around it" {
  arm: List<Section> = [
    Section { length: 10.0, sweep: 0.5 },
    Section { length: 24.0, sweep: 1.5, has_head: true },
  ]
  expect head_offsets(arm) == [22.0]

  var rng = random.new(1)
  plan = Plan.generate(edit rng)
  reef = Reef.generate(1)
  expect plan.heads.size >= 2
  for head in plan.heads {
    section_depth = reef_depth(head.y - plan.ledge_y(head.x))
    expect (section_depth - reef.depth(head.x, head.y)).is_near(head.height, 0.03)
  }
}

test "the arms of a reef differ, and each ends in a channel or a closeout" {
  var endings = Set<(Bool, Bool)>()
  for seed in 0..40 {
    var rng = random.new(seed)
    plan = Plan.generate(edit rng)
    sweeps = [-1.0, 1.0].map(side => {
      (plan.ledge_y(plan.peak_x + side * 135.0) - plan.ledge_y(plan.peak_x + side * 125.0)) / 10.0
    })

    expect sweeps.all(sweep => sweep < 0.2 or sweep > 5.0)
    endings.add((sweeps[0] < 0.2, sweeps[1] < 0.2))
  }

  expect endings.size == 4
}
