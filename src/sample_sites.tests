// Sites that the tests of the report and the drawing share.

// This has more than one of each finding. Two rocks come too near the first span and a third goes
// through the fourth, the cable lifts off both dips, and it pulls both ends upward.
pub const troubled = """
  cable 1 kg/m
  tension 50 kN at last
  load 500 kg
  clearance 4 m
  tower 0 10 West
  tower 100 30
  tower 200 10 First dip
  tower 300 30
  tower 400 12 Second dip
  tower 500 30
  tower 600 20 East
  ground 0 0
  ground 20 0
  ground 25 11
  ground 30 0
  ground 70 0
  ground 75 20
  ground 80 0
  ground 340 0
  ground 350 20
  ground 360 0
  ground 600 0
  """

// The middle tower is in a dip. The cable stays on it when held, and would lift off if tied off.
pub const dip = """
  cable 1.9 kg/m
  tension 50 kN at first
  load 1200 kg
  clearance 4 m
  tower 0 22
  tower 200 22
  tower 400 22
  ground 0 106
  ground 200 100
  ground 400 106
  """

// A hillside with an anchor 15 m behind the tower at each end.
pub const anchored = """
  cable 1.9 kg/m
  tension 150 kN at first
  load 500 kg
  clearance 4 m
  tower 0 8 Anchor
  tower 15 14 Landing
  tower 400 35 Knoll
  tower 785 14 Ridge
  tower 800 8 Tailhold
  ground 0 400
  ground 800 560
  """

// A level line whose first three towers stand 10 m apart.
pub const landing = """
  cable 1.9 kg/m
  tension 150 kN at first
  load 500 kg
  clearance 4 m
  tower 0 14
  tower 10 14
  tower 20 14
  tower 410 14
  tower 800 14
  ground 0 100
  ground 800 100
  """

// Two towers with long names in capitals, which stand 10 m apart.
pub const capitals = """
  cable 1.9 kg/m
  tension 62 kN at first
  load 1200 kg
  clearance 4 m
  tower 0 12 LOWER MEADOW WORKSHOP
  tower 10 14 LOWER MEADOW ROAD HEAD
  tower 200 14
  ground 0 0
  ground 10 0
  ground 90 -6
  ground 100 -1.5
  ground 110 -6
  ground 200 0
  """
