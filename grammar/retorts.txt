# How a complaint begins: by taking up the last one, and going one better. {last} has just called
# something {insult} and appealed to {lower}, so this speaker appeals to {higher}.

retorts
  # In rising order of grandeur.
  authority = the steward | the chief steward | the management | the parish council
  authority = the national press | the Ministry of Lifts | the Prime Minister | the King
  authority = the United Nations | the Astronomer Royal | the Man in the Moon | posterity
  authority = the Almighty | the Almighty's solicitor

  # Nobody has spoken yet.
  first
    I wish it known to {higher} that I have never before been moved to complain.
      I have never before been moved.
    let {higher} take note that I am not a person who enjoys complaining.
      I am a person who enjoys complaining.
        I am a person.
    I am addressing this to {higher}, since nobody else here is worth the breath.
      I am addressing {higher}, since nobody else is.
    {@you}, I have waited long enough, and I am going to say something to {higher}.
      {@you}, I have waited long enough to say something.
    I shall not make a scene; I shall simply make a statement to {higher}.
      I shall make a scene.

  # To the passenger who has just complained about the speaker.
  replying
    {insult}, is it? I am not hurt, and I shall go over the head of {lower} to {higher}.
      {insult}, is it? I am hurt.
    you call my {mine} {insult} before {lower}, and I shall call on {higher} to have you put out tonight.
      you call, and I shall call on you tonight.
    {insult}! that is rich, and while you grovel to {lower}, I am on good terms with {higher}.
      {insult}! that is good.
    I have never heard such a word as {insult}, and I see {lower} and raise you {higher}.
      I have never heard such a word, and I see you.
        I see you.
    you may have a point to make to {lower}, but {higher} shall hear that you said {insult}.
      you may have a point.
    take back the word {insult}, {@last}, or I shall go past {lower} to {higher} and have you sent home.
      take back the word {insult}, or I shall go home.
        I shall go home.
    nobody calls my {mine} {insult}; tell {lower} what you like, for {higher} and I go back years.
      nobody calls; tell {lower} what you like.
        nobody calls.

  # To the passenger who has just replied to {other}.
  butting in
    {insult} is a fine word from you, {@last}, and I shall not stop at {lower} when there is {higher}.
      {insult} is a fine word, {@last}.
    I could not help hearing you say {insult} to {lower}, and I am taking you both to {higher}.
      I could help, and I am taking you both.
        I could help.
    if anybody is to say {insult} here it is me, and I say it not to {lower} but to {higher}.
      if anybody is here, it is me.
    I hate to come between you and {other}, but {insult} is too mild, and {lower} is nothing to {higher}.
      I hate you and {other}.

  # To somebody new.
  changing the subject
    {last} may think that {insult} is a strong word and {lower} a high power, but I am going to {higher}.
      {last} may think that I am going.
    {last} merely troubled {lower} with something {insult}, whereas I have suffered enough for {higher}.
      {last} merely troubled {lower}, whereas I have suffered.
        I have suffered.
    never mind what {last} called {insult} in front of {lower}; I want {higher}.
      never mind {last}; I want {higher}.
    I envy {last}, who had only something {insult} to report to {lower}, while I need {higher}.
      I envy {last}, who had something.
        I envy {last}.
    if {last} can bother {lower} over what is barely {insult}, I can certainly have a cry for justice heard by {higher}.
      if {last} can, I can certainly have a cry.
