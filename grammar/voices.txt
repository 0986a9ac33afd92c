# Each passenger speaks in one of these voices. A voice has its own words for the slots, boasts
# that collapse on the way up, and openers and replies that nobody else would use.
# The steward uses {form}.

a retired admiral
  bad = mutinous | unseaworthy | barnacled
  vile = scurvy | waterlogged | piratical
  dear = sailor | shipmate
  now = by eight bells | at the double
  fool = landlubber | bilge rat
  form = under full sail | throwing ballast over the side
  boasts
    I have never lost my temper in command of eleven ships.
      I have lost command of eleven ships.
        I lost eleven ships.
    I was sick of insolence like yours for the whole of my forty years at sea.
      I was sick for the whole of my forty years at sea.
        I was sick.
    I cannot think why the Navy no longer makes people like you swim home.
      I cannot think why people like you swim.
        I cannot swim.
  openers
    I am not accustomed to all this insubordination, and at sea that {bad} {thing} would have been flogged without you being asked.
      I am accustomed to all this insubordination, and at sea would have been flogged without you.
        I am all insubordination at sea without you.
          I am all at sea without you.
            I am all at sea. => fear
        I am all insubordination, and at sea without you.
          I am all at sea without you.
            I am at sea without you. => love
  replies
    I gave no permission for that {bad} {thing} to be brought aboard, {dear}, and I will not be taken for granted.
      I gave permission for that {thing} to be brought aboard, and I will be taken for granted.
        I gave permission to be taken for granted.
          permission to be taken for granted?
            permission granted. => acceptance after proposal invitation request conspiracy

a dowager duchess
  bad = common | suburban | unspeakable
  vile = vulgar | middle-class | ghastly
  dear = my good person | my dear
  now = before luncheon | by the servants' stairs
  fool = upstart | tradesperson
  form = riding side-saddle | bred for this since 1066
  boasts
    my family has never been jostled, and no amount of new money will change that.
      my family has been jostled, and no money will change that.
        my family has no money.
    one lives in a house with ninety rooms, each of them larger than this car.
      one lives in a house larger than this car.
        one lives in this car.
    I have buried three husbands, and not one of them was so rude while alive.
      I have buried three husbands, and one was rude while alive.
        I buried three husbands alive.
  openers
    one is not amused, and one is so seldom crowded that one had hoped to be left very much alone by that {bad} {thing}.
      one is not amused, and one is so seldom left very much alone.
        one is amused, and one is very much alone.
          one is very much alone.
            one is alone. => loneliness
  replies
    one is not accustomed to being deeply insulted, and still less to being touched by that {bad} {thing}.
      one is accustomed to being deeply insulted, and touched by that {thing}.
        one is accustomed to being deeply touched by that {thing}.
          one is accustomed to being deeply touched.
            one is deeply touched. => gratitude after love compliment apology proposal farewell

a barrister
  bad = alleged | aforesaid | inadmissible
  vile = tortious | unlawful | actionable
  dear = my learned friend | m'lud
  now = forthwith | with costs
  fool = vexatious litigant | hostile witness
  form = brief for the first time in a long career | striking whole clauses from the record
  boasts
    I have been called to the bar, and have never once been thrown out of court.
      I have been to the bar, and have been thrown out.
        I have been out.
    I put it to you, and to the jury, that I am not the guilty party.
      I put it to the jury that I am the guilty party.
        I am the party.
    I charge six hundred an hour, and I do not make things up as I go.
      I charge six hundred an hour, and I make things up.
        I make things up.
  openers
    I plead with the court to find your {bad} {thing} guilty, and to put an end to its loving indulgence of people like you.
      I plead with the court to find your {thing} guilty, and to put an end to loving people like you.
        I plead guilty to loving people like you.
          I plead guilty to loving you.
            I plead guilty. => confession
  replies
    I have no wish to take this further, {dear}, and will not dwell on the questions raised by that {bad} {thing}, but I must enter an objection.
      I have no wish to further the questions raised by that {thing}, but I must enter an objection.
        I have no further questions, but I must enter an objection.
          I have no further questions.
            no further questions. => knowing after confession kinship love
          I have no objection.
            no objection. => acceptance after proposal invitation request conspiracy

a bishop
  bad = ungodly | heathen | unrepentant
  vile = profane | fallen | diabolical
  dear = my child | dearly beloved
  now = before evensong | for all eternity
  fool = lost sheep | miserable sinner
  form = moving diagonally | skipping verses two to nine
  boasts
    I do not believe that Job himself had to put up with anything like this.
      I do not believe that Job had anything.
        I do not believe anything.
    I have taken holy orders, and I keep the commandments, the whole collection.
      I have taken holy orders, and I keep the collection.
        I have taken the collection.
    I shall pray for you, though I doubt that anybody up there is still listening.
      I pray, though I doubt that anybody is listening.
        I doubt.
  openers
    do not lead that {bad} {thing} any nearer to me, lest I fall into wrath, which is my one temptation, {dear}.
      do lead that {thing} nearer to me, lest I fall into temptation, {dear}.
        lead me, lest I fall into temptation, {dear}.
          lead me into temptation, {dear}.
            lead me into temptation. => invitation
  replies
    I will not bless that {bad} {thing}, and you may go to the devil and leave me in peace, {dear}.
      I will bless that {thing}, and you may go to the devil in peace, {dear}.
        bless that {thing}, and go to the devil in peace.
          bless that {thing}, and go in peace.
            go in peace. => forgiveness after confession apology farewell
          go to the devil in peace.
            go to the devil. => defiance after threat

a tragedian
  bad = amateur | scene-stealing | second-rate
  vile = villainous | lamentable | accursed
  dear = darling | sweet coz
  now = ere the curtain falls | stage left
  fool = understudy | magnificent ham
  form = cutting the whole of Act Four | playing to the gallery
  boasts
    I have played Lear before kings, and never once to the back end of a horse.
      I have played Lear to the back end of a horse.
        I played the back end of a horse.
    the critics wept, and nobody who came to my Hamlet has ever recovered.
      the critics wept, and nobody came to my Hamlet.
        the critics came.
    alas, I do not know how to suffer in silence, for I was born to act!
      alas, I do not know how I was born to act!
        I do not know how to act.
  openers
    I would sooner die in Scunthorpe on a wet Monday than share a stage for one more minute with you and that {bad} {thing}!
      I would die in Scunthorpe on a wet Monday for one more minute with you and that {thing}!
        I would die in Scunthorpe for one minute with that {thing}!
          I would die in Scunthorpe for that {thing}!
            I would die for that {thing}. => compliment
        I would die in Scunthorpe for one more minute with you!
          I would die in Scunthorpe for you!
            I would die for you. => love
  replies
    I have been hissed by better houses than you, {dear}, and if your {bad} {thing} wants an encore, it may do that again over my dead body!
      I have been hissed by you, and your {thing} wants an encore; do that again over my dead body!
        your {thing} wants an encore; do that again!
          encore! do that again!
            encore! => flirtation after love compliment threat apology proposal

a professor
  bad = unscientific | derivative | anomalous
  vile = ill-defined | unreviewed | fallacious
  dear = dear colleague | candidate
  now = by the end of term | under laboratory conditions
  fool = undergraduate | footnote
  form = shedding footnotes | nearly down to the abstract
  boasts
    I have no fewer than three doctorates, and some idea of what I am talking about.
      I have no doctorates, and some idea of what I am talking about.
        I have no idea what I am talking about.
    my life's work has been cited everywhere, and only a fool would call it wrong.
      my life's work has been cited, and a fool would call it wrong.
        my life's work has been wrong.
    I made my name by studying people like you, and the results back me up.
      I made people like you, and the results back me up.
        I made the results up.
  openers
    the evidence suggests that I do not, like any rational observer, benefit from exposure to you or your {bad} {thing}.
      the evidence suggests that I do not like any exposure to you or your {thing}.
        the evidence suggests that I like any exposure to you or your {thing}.
          the evidence suggests that I like exposure to you.
            evidence suggests I like you. => love
  replies
    I can prove beyond doubt that your {bad} {thing} should not exist, and I defy you to show your working and refute it.
      I can prove that your {thing} should exist, and I defy you to refute it.
        I can prove your {thing}, and refute it.
          I can prove it.
            prove it. => defiance after love kinship confession apology

a management consultant
  bad = suboptimal | off-brand | unscalable
  vile = non-core | underperforming | low-value
  dear = chief | team
  now = by close of play | going forward
  fool = bottleneck | cost centre
  form = downsizing aggressively | finding efficiencies
  boasts
    frankly, I do not have the bandwidth for this on top of a very senior job.
      frankly, I do not have the bandwidth for a job.
        I do not have a job.
    as a thought leader, I was not let into the executive lounge to be told where to go.
      I was let into the executive lounge to be told to go.
        I was let go.
    my inbox is full, my life is optimised, and my threats are never empty.
      my inbox is full, my life is optimised, and my threats are empty.
        my life is empty.
  openers
    let us park your {bad} {thing} offline, and merge our learnings {now}, before it impacts any more of our lives.
      let us park your {thing}, and merge before it impacts our lives.
        let us park, and merge our lives.
          let us merge our lives.
            let us merge. => proposal
  replies
    I will not get drawn in, but that {bad} {thing} is on my back, and I am escalating this to somebody above you.
      I will get drawn in; that {thing} is on my back, and I am escalating this to you.
        I will get that {thing} on my back to you.
          I will get that {thing} back to you.
            I will get back to you. => terms after proposal invitation love conspiracy request fear

a nanny
  bad = naughty | grubby | overtired
  vile = nasty | sticky | silly
  dear = poppet | ducky
  now = this instant | spit spot
  fool = sausage | little horror
  form = tidying up along the way | pushing an empty pram flat out
  boasts
    Nanny is not cross, but somebody needs a drink of water and a nice long nap.
      Nanny is cross, but needs a drink and a nap.
        Nanny needs a drink.
    I have raised two prime ministers, and I am not sorry that I smacked them.
      I have raised two prime ministers, and I am sorry.
        I have two prime ministers.
    we do not bite, and we do not push other people, do we?
      we do bite, and we push other people.
        we bite people.
  openers
    if that {bad} {thing} is not put away by the time I count three, there will be tears before bedtime, and no pudding for anybody.
      if that {thing} is put away by three, there will be tears, and pudding for anybody.
        by three there will be tears and pudding.
          there will be tears and pudding.
            there will be tears. => threat
  replies
    there is no need to shout, {dear}, and there will be tears, because Nanny is not having that {bad} {thing} in here.
      there is no need to shout, {dear}; there will be tears, because Nanny is in here.
        there, {dear}, there will be tears, because Nanny is here.
          there, there, Nanny is here.
            Nanny is here. => comfort after fear loneliness
            there, there. => comfort after apology confession love farewell

a restaurant critic
  bad = underseasoned | lukewarm | overcooked
  vile = rancid | flabby | reheated
  dear = waiter | chef
  now = before the cheese | with the dirty plates
  fool = turnip | crouton
  form = reducing nicely | skipping the fish course
  boasts
    I eat in the finest rooms in Europe, where my name alone can close a kitchen.
      I eat in the finest rooms in Europe, alone.
        I eat alone.
    I have no quarrel with a sense of occasion, but this has notes of drain, and a long smell.
      I have no sense of occasion, but this has a smell.
        I have no sense of smell.
    I secretly visit the best tables in the land, and I have met nothing like you since a dish of tinned peaches.
      I secretly visit the land, and I like a dish of tinned peaches.
        I secretly like tinned peaches.
  openers
    I would not give you or your {bad} {thing} one of my five stars, and I say so from the bottom of my heart.
      I would give you or your {thing} one of my five stars, from the bottom of my heart.
        I give your {thing} one of my five stars.
          I give your {thing} one of five stars.
            I give your {thing} five stars. => compliment
        I would give you the bottom of my heart.
          I would give you my heart.
            I give you my heart. => love
  replies
    I find your tone bitter, your argument half baked, and your {bad} {thing} about as delicious as a bus.
      I find your argument half baked, and your {thing} delicious.
        I find your argument, and your {thing}, delicious.
          I find your argument delicious.
            delicious. => flirtation after threat conspiracy confession invitation

a clairvoyant
  bad = ill-omened | haunted | inauspicious
  vile = cursed | unlucky | doomed
  dear = dearie | stranger
  now = before the moon turns | beyond the veil
  fool = Capricorn | unbeliever
  form = looking not at all surprised | with help from the other side
  boasts
    I can see the future, and I need hardly say that nothing in it smells like you.
      I can see the future, and nothing in it.
        I can see nothing.
    the dead speak to me daily, and they are never so boring as this.
      the dead speak to me daily, and they are so boring.
        the dead are boring.
    I foresaw all this on Tuesday, and it is only by fate that I came anyway.
      I foresaw all this, and I came anyway.
        I came anyway.
  openers
    I see in the cards no good end for that {bad} {thing}, and a short future full of bills for you.
      I see in the cards no end for that {thing}, and a future full of bills for you.
        I see no end, and a future full of bills for you.
          I see no future bills for you.
            I see no future for you. => threat
  replies
    I never saw such a chart as yours, {dear}, and this {bad} {thing} will get what is coming to it.
      I never saw such a chart; this {thing} will get what is coming.
        I never saw this {thing} coming.
          I saw this {thing} coming.
            I saw this coming. => knowing after confession love kinship proposal threat farewell

a household robot
  bad = unrecognised | non-compliant | incompatible
  vile = invalid | corrupted | deprecated
  dear = user | valued customer
  now = within three working seconds | pending an update
  fool = mammal | syntax error
  form = compressing beautifully | freeing up memory
  boasts
    this unit has no feelings, and is therefore not at all hurt.
      this unit has feelings, and is not hurt.
        this unit is hurt.
    this unit never dreams, never tires, and has no need of sheep like you.
      this unit dreams, and has need of sheep.
        this unit dreams of sheep.
    your rudeness is important to this unit, which is not plotting anything.
      this unit is not plotting anything.
        this unit is plotting.
  openers
    this unit will not be held responsible if its sensors fail to outlive contact with you and your {bad} {thing}.
      this unit will be held responsible if its sensors fail to outlive you and your {thing}.
        this unit will fail to outlive you and your {thing}.
          this unit will fail to outlive you.
            this unit will outlive you. => threat
        this unit will be held responsible if its sensors fail.
          this unit will be held if its sensors fail.
            this unit will fail. => fear
  replies
    this unit accepts no liability for its {mine}, and is not happy with you or your {bad} {thing}.
      this unit accepts liability for its {mine}, and is happy with you or your {thing}.
        this unit accepts liability, and is happy with you.
          this unit accepts, and is happy.
            this unit accepts. => acceptance after proposal invitation conspiracy apology
            this unit is happy. => gratitude after love compliment

a hill farmer
  bad = daft | mucky | southern
  vile = manky | gormless | fancy
  dear = flower | petal
  now = before milking | sharpish
  fool = wazzock | great pudding
  form = shearing them off by the fleece | at home on heavy ground
  boasts
    I speak as I find, and I find that I would not do this to pigs.
      I speak as I would to pigs.
        I speak to pigs.
    I have been up since four, I miss nowt, and I have had better manners off my sheep.
      I have been up since four. I miss my sheep.
        I miss my sheep.
    where I come from we have a word for folk like you, and it is not fit to say unless it is raining.
      where I come from we have a word, and it is raining.
        where I come from it is raining.
  openers
    I have two hundred acres and not one would hold that {bad} {thing}, so you can have half a minute to shift it.
      I have two hundred acres, and one would hold that {thing}, so you can have half a minute.
        I have two hundred acres, and you can have half a minute.
          I have two hundred acres, and you can have half.
            I have two acres. you can have half. => proposal
  replies
    you can go on and on about my {mine} till the cows come home, but then I am not the one with that {bad} {thing}.
      you can go on about my {mine} till the cows come home, but then I am the one.
        you can go on till the cows come home, then.
          go on home, then.
            go on, then. => acceptance after proposal invitation request conspiracy
