import ./plot { Landing }

test "every landing is used" {
  landing = each(Landing.all)
  expect (openers + replies + bystanders).any(plot => plot.landing == landing)
}

test "whichever way an exchange opens, it could have got there by another road" {
  for opener in openers {
    expect openers.count(plot => plot.landing == opener.landing) >= 2
  }
}

test "every opener has several replies, and every reply has several bystanders" {
  for opener in openers {
    expect replies.count(plot => plot.answers.has(opener.landing)) >= 3
  }

  for reply in replies {
    expect bystanders.count(plot => plot.answers.has(reply.landing)) >= 2
  }
}

test "every reply and bystander answers things that can be said" {
  for (responses, causes) in [(replies, openers), (bystanders, replies)] {
    for response in responses {
      expect not response.answers.is_empty()
      expect response.answers.all(landing => causes.any(plot => plot.landing == landing))
    }
  }
}

test "a voice's own plots land where there's an answer waiting" {
  for voice in voices {
    for own in voice.openers { expect openers.any(plot => plot.landing == own.landing) }
    for own in voice.replies { expect replies.any(plot => plot.landing == own.landing) }
  }
}

test "every voice fills the same slots, with words that no other voice uses" {
  var heard = Set<Text>()
  for voice in voices {
    expect voice.lexicon.keys() == ["bad", "vile", "dear", "now", "fool", "form"]
    for _, choices in voice.lexicon {
      for phrase in choices { expect heard.add(phrase) }
    }
  }
}

test "every grievance names the possession, and insults it" {
  for possession in possessions {
    expect possession.lexicon.keys() == ["harmed", "handle"]
    for grievance in possession.grievances {
      expect grievance.first_rung().contains("your \{vile} {possession.name}")
    }
  }
}
