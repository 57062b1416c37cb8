# A timber line from a landing on the road up to a ridge.
cable 1.9 kg/m
tension 90 kN at first
load 1200 kg
clearance 7 m

#     distance height name
tower 0        9      Landing
tower 130      12     Knoll
tower 270      9      Gully
tower 400      14     Shoulder
tower 560      10     Ridge

#      distance elevation
ground -15      410
ground 0        410
ground 30       413
ground 65       424
ground 100      440
ground 130      452
ground 165      453
ground 205      456
ground 240      465
ground 270      476
ground 310      489
ground 355      511
ground 400      532
ground 440      537
ground 520      553
ground 560      560
ground 580      561
