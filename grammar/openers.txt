# Complaints that start an exchange. Each has five rungs, and its last says where it lands.
# Where a rung has several below it, the same complaint can go several ways.
#
# {thing} belongs to whoever is being addressed, and {mine} to the speaker. {harmed} and {handle}
# come from possessions.txt, and {bad}, {dear}, {now} and {fool} from voices.txt.

I would not like you to feel welcome, {dear}; I would like you removed, along with your {bad} {thing}.
  I would like you to feel welcome, {dear}, along with your {bad} {thing}.
    I would like to feel your {bad} {thing}.
      I would like your {bad} {thing}.
        I like your {thing}. => compliment
    I would like you along, with your {thing}.
      I would like you along.
        I like you. => love

will you or anyone in authority explain why a sane person would marry the owner of that {bad} {thing}, because it baffles me?
  will you or anyone explain why a sane person would marry me?
    will you or a sane person marry me?
      will you marry me?
        marry me. => proposal
    will you or anyone marry me?
      will anyone marry me?
        anyone? => loneliness

I propose that we have your {bad} {thing} put outside {now}, and do not let it spend the rest of the journey ruining our lives by knocking my knees together.
  I propose that we have your {thing} put outside, and spend the rest of the journey ruining our lives together.
    I propose that we spend the journey ruining our lives together.
      I propose that we spend our lives together.
        I propose. => proposal

kindly take that {bad} {thing} off my late mother's luggage, or I shall ring for the steward and tell him you are the one responsible.
  kindly take my late mother's luggage, or ring for the steward; you are the one responsible.
    take my late mother's ring; you are the one responsible.
      take my mother's ring. you are the one.
        take my mother's ring. => proposal

I do not want your {bad} {thing} to grow any more familiar, for it is old and damp and should have stayed at home with you.
  I do not want your {thing} to grow old and damp at home with you.
    I do not want to grow old at home with you.
      I want to grow old at home with you.
        I want to grow old with you. => proposal
      I do not want to grow old at home.
        I do not want to grow old. => fear

I would love to know what I did to make that {bad} {thing} hate me, and I would ask you, but I cannot find the room to turn my head at this time.
  I would love to hate you, but I cannot find the time.
    I would love to hate you, but I cannot.
      I would love you, but I cannot.
        I love you. => love

I do not think there is anything in the regulations, {dear}, about reporting the same {bad} {thing} twice, so I shall be after you constantly.
  I do not think there is anything in the regulations about reporting you constantly.
    I think about reporting you constantly.
      I think about you constantly.
        I think about you. => love

you and your {bad} {thing} take up my seat, my armrest and most of the air I had set aside for my next breath, so please go away.
  you and your {thing} take my seat, and I had set aside my next breath, so please go away.
    you and your {thing} take my seat and my breath away.
      you and your {thing} take my breath away.
        you take my breath away. => love

what I cannot forgive, {dear}, is that such a beautiful morning should be ruined by one {bad} {thing} that has no business being in a lift.
  what I cannot forgive is such a beautiful {thing} being in a lift.
    what I cannot forgive is a beautiful {thing}.
      what is a beautiful {thing}?
        what a beautiful {thing}! => compliment

your {bad} {thing} is not merely a nuisance; it is a perfect example of everything that is wrong with this world.
  your {thing} is not a perfect example of everything that is wrong with this world.
    your {thing} is not perfect; everything is wrong with this world.
      your {thing} is perfect; everything is wrong.
        your {thing} is perfect. => compliment
        everything is wrong. => fear

may I remind you that nobody paid good money to {handle} your {bad} {thing}, and that I for one would rather die?
  may I remind you that nobody paid to {handle} your {bad} {thing} and die?
    may I remind you to {handle} your {thing} and die?
      may I {handle} your {thing} and die?
        may I {handle} your {thing}? => request

please do not let me hear you asking me or the other passengers to {handle} your {bad} {thing} again, even once.
  please do not let me or the other passengers {handle} your {thing} again.
    please let me or the other passengers {handle} your {thing} again.
      please let me {handle} your {thing} again.
        let me {handle} your {thing}. => request

I resent the suggestion that I, or anyone of my standing, could possibly have {harmed} your {bad} {thing}, let alone twice, and enjoyed it.
  I, or anyone, could have {harmed} your {thing} twice, and enjoyed it.
    I could have {harmed} your {thing}, and enjoyed it.
      I {harmed} your {thing}, and enjoyed it.
        I {harmed} your {thing}. => confession

I did not pay for this mink stole so that your {bad} {thing} could lean on it, and you will answer for the damage with your wallet.
  I did not pay for this mink stole, and you will, with your wallet.
    I did not pay for this stole with your wallet.
      I did pay for this stole with your wallet.
        I stole your wallet. => confession

I have been perfectly patient, {dear}, but I demand the following: that you and your {bad} {thing} be sent away for eleven years.
  I have been patient, but I demand the following: you and your {thing}, for eleven years.
    I have been following you and your {thing} for eleven years.
      I have been following you for years.
        I have been you for years. => confession
      I have been following your {thing} for years.
        I have been following your {thing}. => confession

I would not dream of being rude, but I have cut better people dead for less than half the offence of that {bad} {thing}, and notified their families by cable.
  I dream of being rude, but I have cut less than half the cable.
    I have cut less than half the cable.
      I have cut half the cable.
        I cut the cable. => confession

it is obvious to everyone that the smell was not here before your {bad} {thing}, so I will thank you to stop looking at me.
  it is obvious that the smell was not your {thing}, so stop looking at me.
    it is obvious that the smell was not me.
      it was not me.
        it was me. => confession

I had hoped to sleep on this journey, but your {bad} {thing} has seen to that, and it is not a matter I take lightly, {dear}.
  I had hoped to sleep on your {thing}, and it is not a matter I take lightly, {dear}.
    I had hoped to sleep lightly, {dear}.
      I sleep lightly, {dear}.
        sleep lightly, {dear}. => threat

I should very much like to know where in the regulations it says that you and your {bad} {thing} may decide how the rest of us live.
  I should like to know where it says that you and your {thing} may live.
    I should like to know where you and your {thing} live.
      I should know where you live.
        I know where you live. => threat

I do not mind your {bad} {thing} so much as your refusal to step aside; it is a long time since anyone got in my way, and I will not take it lying down.
  I do not mind your refusal to step aside; it is a long time since anyone got in my way, and I will take it lying down.
    I do not mind your refusal to step aside; it is a long way down.
      mind your step; it is a long way down.
        mind your step. => threat
      I do mind; it is a long way down.
        it is a long way down. => fear

you are sadly mistaken if you think that anyone here is glad to be next to that {bad} {thing}, which is high on my list of things to avoid.
  you are mistaken if you think that anyone is glad to be next on my list of things to avoid.
    you are next on my list of things to avoid.
      you are next on my list.
        you are next. => threat

I must say that I can wave goodbye to any hope of a quiet journey, thanks to you and your {bad} {thing}.
  I must say that I can wave goodbye to hope, thanks to you and your {thing}.
    I must say goodbye to you and your {thing}.
      I must say goodbye to your {thing}.
        say goodbye to your {thing}. => threat
      I must say goodbye to you.
        goodbye. => farewell

I am not in the least afraid of you or your {bad} {thing}, whose conduct has today reached new heights.
  I am not afraid of you; your {thing} has reached new heights.
    I am not afraid of new heights.
      I am afraid of new heights.
        I am afraid of heights. => fear
        I am afraid. => fear

I want it understood that my {relative} did not raise me to be pressed against your {bad} {thing} like a dried flower.
  I want it understood that my {relative} did raise me to be pressed like a dried flower.
    I want my {relative} to be pressed like a dried flower.
      I want my {relative} to be a flower.
        I want my {relative}. => fear

I cannot help noticing that your {bad} {thing} has been given more room than me, and I should like someone to tell me why, please.
  I cannot help your {thing}, and I should like someone to tell me why, please.
    I cannot help. tell me why, please.
      help me, please.
        help. => fear

I have a great many important friends, {dear}, and nobody among them would care to talk to the owner of that {bad} {thing}.
  I have a great many friends, and nobody among them would care to talk to that {thing}.
    I have a great many friends, and nobody to talk to.
      I have nobody to talk to.
        I have nobody. => loneliness

it is not my job to treat your {bad} {thing} as if it were the birthday girl, and nobody else came aboard expecting to.
  it is my job to treat your {thing} as if it were the birthday girl, and nobody else came aboard.
    it is my job to treat the birthday girl, and nobody else came.
      it is my birthday, and nobody else came.
        it is my birthday, and nobody came. => loneliness

I do not ask for much, {dear}, only that you and your {bad} {thing} leave this car {now}, or failing that, leave me alone.
  I do not ask that you and your {thing} leave this car, or leave me alone.
    do not ask that your {thing} leave me alone.
      do not leave me alone.
        do not leave me. => loneliness

I am not in the least sorry for saying that your {bad} {thing} has ruined everything, and I would say it again.
  I am not sorry for saying that your {thing} has everything, and I would say it again.
    I am not sorry for everything.
      I am sorry for everything.
        I am sorry. => apology
    I am sorry for saying that your {thing} has everything.
      I am saying that your {thing} has everything.
        your {thing} has everything. => compliment

you were told to keep that {bad} {thing} to the right, and I was assured that anyone on the wrong side would be put off {now}.
  you were told to keep to the right, and I was on the wrong side.
    you were right, and I was on the wrong side.
      you were right, and I was wrong.
        I was wrong. => apology

you will have to forgive my bluntness, {dear}, but I cannot and will not have that {bad} {thing} anywhere near me.
  you will have to forgive my bluntness, but I will have that {thing} near me.
    you will have to forgive that {thing} near me.
      you will have to forgive me.
        forgive me. => apology

do not expect the whole car to dance attendance on your {bad} {thing} while it takes liberties with my luggage and breathes on me.
  do not expect the whole car to dance on your {thing} while it takes liberties with me.
    do not expect the whole car to dance with me.
      do not dance with me.
        dance with me. => invitation

things have come to a pretty pass when one {bad} {thing} can put a person off dinner, and on a Tuesday, too.
  things have come to a pretty pass when one can put off dinner on a Tuesday.
    things have come to dinner on a Tuesday.
      come to dinner on a Tuesday.
        come to dinner. => invitation

I would never run this elevator so badly that a person could get away with that {bad} {thing}, and nobody can blame me for saying so.
  I would never run this elevator so badly that a person could get away with that {thing} and blame me.
    never run away with that {thing} and blame me.
      run away with that {thing}, and blame me.
        run away with me. => invitation

let us be clear that you did not so much take that seat as steal it, and that your {bad} {thing} is the shame of the elevator.
  let us be clear that you did not steal your {thing}, the shame of the elevator.
    let us be clear that you did not steal the elevator.
      let us not steal the elevator.
        let us steal the elevator. => conspiracy

we could all have had a pleasant trip without your {bad} {thing}, which is enough to overpower an ox, or even the steward.
  we could all have had a pleasant trip to overpower an ox, or even the steward.
    we could all overpower an ox, or the steward.
      we could overpower the steward.
        overpower the steward. => conspiracy

you are trying my patience, which has been long tested and is nearly lost, with that {bad} {thing}, like a spoilt child.
  you are trying my patience, which has been long lost, like a child.
    you are trying, my long lost child.
      you are my long lost child.
        you are my child. => kinship

we were promised that you and your {bad} {thing} would be separated from the rest of us, at a distance befitting our birth.
  we were promised that you and your {thing} would be separated from us at birth.
    we were promised that you and your {thing} would be separated at birth.
      we were promised, and separated at birth.
        we were separated at birth. => kinship

I will not pretend that I shall miss your {bad} {thing} when it is gone, and the same goes for you.
  I will not pretend that I shall miss your {thing} when it goes for you.
    I will not pretend that I shall miss you.
      I will pretend I miss you.
        I will miss you. => farewell

kindly remember that your {bad} {thing} is on top of me, and that when I say I am displeased, matters are very far gone.
  kindly remember that your {thing} is on top of me when I am very far gone.
    kindly remember me when I am very far gone.
      remember me when I am gone.
        remember me. => farewell
