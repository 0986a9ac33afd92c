# Slots that anybody's sentence may use.

phrases
  relative = mother | father | aunt | uncle | grandmother
  since = since the car park | since the ticket barrier | since breakfast | since Tuesday
  since = since the safety film | since the doors closed
