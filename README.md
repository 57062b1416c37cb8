# Cableway
Works out how a cable hangs across several towers, and shows where a traveling load would bring it
too close to the ground.

## The site file
    cable 1.9 kg/m
    tension 90 kN at last   # or at first: the tower where the tension is held
    load 1200 kg            # the heaviest, with its carriage
    clearance 4 m           # from the cable down to the ground

    tower 0 10 Landing      # distance, height above the ground, and a name if you like
    tower 150 12

    ground 0 412            # distance and elevation
    ground 150 440.5

Distances are horizontal, and all lengths are in meters. List the towers, and the ground points, in
order of distance. The survey has to reach both end towers.
