// Sites that the tests of the report and the drawing share.

// This has more than one of each finding. Two rocks come too near the first span and a third goes
// through the fourth, the cable lifts off both dips, and it pulls both ends upward.
pub const troubled = """
  cable 1 kg/m
  tension 50 kN at last
  load 500 kg
  clearance 4 m
  tower 0 10 West
  tower 100 30
  tower 200 10 First dip
  tower 300 30
  tower 400 12 Second dip
  tower 500 30
  tower 600 20 East
  ground 0 0
  ground 20 0
  ground 25 11
  ground 30 0
  ground 70 0
  ground 75 20
  ground 80 0
  ground 340 0
  ground 350 20
  ground 360 0
  ground 600 0
  """
