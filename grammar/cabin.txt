# What becomes of a {word} that has just been dropped. {who} has brought the {mine}.

cabin
  sightings
    {word} has settled on the {mine}, and nobody likes to move it.
    {who} breathed in {word} just now, and will not admit it.
    {word} bumps softly against the window, like a moth.
    {word} is in slow orbit around {who}.
    the steward flicks {word} off a cuff.
    {word} has been hidden behind the {mine} by {who}.
    {word} has got into the ventilation, and can be heard faintly.
    {who} reached for {word} just now, and thought better of it.
    {word} turns over in the sunlight. it is smaller than it sounded.
    a small hand comes out from under the bench, and takes {word}.
    {word} drifts past the {mine} without a glance.
