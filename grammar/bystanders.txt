# Complaints from a third passenger, who has overheard an exchange and butts in. They're addressed
# to {you}, who has just replied to {other}, and `after` lists the replies that they follow.

it is high time somebody said that your {bad} {thing} should never have been let aboard, and it may as well be me.
  it is time somebody said that your {thing} should have been let aboard, and it may be me.
    it is time somebody said that your {thing} should have been me.
      it is said that your {thing} should have been me.
        it should have been me. => jealousy after acceptance requital terms flirtation gift

I do not as a rule object to other people, but this {bad} {thing} has entered into a union with my ribs.
  I do not object to other people, but this {thing} has entered into a union.
    I do not object to this union.
      I object to this union.
        I object. => objection after acceptance requital terms forgiveness reunion flirtation

I am not one to take sides, but not a single inch is left beside that {bad} {thing}, and I blame you and {other}.
  I am not one to take a single inch beside that {thing}, and I blame {other}.
    I am not single, and I blame {other}.
      I am single, and I blame {other}.
        I am single, {@other}. => opportunism after refusal vengeance reproach

I distinctly saw you and your {bad} {thing} start all this, and nothing that {other} did is half as bad.
  I distinctly saw you start all this, and nothing that {other} did is bad.
    I saw all this, and nothing that {other} did.
      I saw nothing that {other} did.
        I saw nothing. => discretion after vengeance defiance secret requital plea

I will not be made to hold my breath all day because your {bad} {thing} has got inside my hat and coat.
  I will hold my breath all day, because your {thing} has got inside my hat and coat.
    I will hold your {thing} inside my hat and coat.
      I will hold your hat and coat.
        I will hold your coat. => encouragement after defiance vengeance

I am not going to sit here while you and {other} squabble, for crying out loud; there is something from that {bad} {thing} in my eye.
  I am not going to sit here crying out loud; there is something from that {thing} in my eye.
    I am not crying; there is something in my eye.
      I am not crying.
        I am crying. => tears after comfort forgiveness reunion requital plea gratitude gift

can nobody see that I did not come all this way to be wedged in with you, {other} and that {bad} {thing} too?
  can nobody see that I did come all this way to be wedged in with you too?
    can I come all this way to be with you too?
      can I come with you too?
        can I come too? => request after acceptance terms plea

I am not the one who is in the wrong here, whatever you and {other} may say, and that {bad} {thing} has no place in an elevator.
  I am the one who is in the wrong, whatever you and {other} may say in an elevator.
    I am in the wrong, whatever you say in an elevator.
      I am in the wrong elevator.
        wrong elevator. => retreat after secret flirtation defiance vengeance reunion knowing

I do not propose to listen while you and {other} go on and on, when I have had all I can take of that {bad} {thing} and am making notes.
  I propose to listen while you and {other} go on and on; I have had all I can take, and am making notes.
    I propose to listen. go on; I am making notes.
      go on; I am making notes.
        go on. => encouragement after knowing secret reproach flirtation
        I am making notes. => encouragement after refusal terms reproach forgiveness

nobody ever tells the truth in these brochures, which promised me a view and said not a word about your {bad} {thing}, or anything like it.
  nobody ever tells the truth in these brochures, which promised me a word about your {thing}, or anything like it.
    nobody ever tells me a word about your {thing}, or anything.
      nobody tells me a word about anything.
        nobody tells me anything. => jealousy after knowing reunion secret

you and {other} do not deserve seats, for each of you is worse than the other, and that {bad} {thing} is worse than both.
  you and {other} do not deserve seats, for each of you is the other, and that {thing} is both.
    you and {other} do not deserve each other and that {thing}.
      you and {other} do not deserve each other.
        you deserve each other. => blessing after acceptance requital forgiveness comfort gratitude defiance

what right have you to go on about {other}, when your own {bad} {thing} has been sitting on me and my hat {since}?
  what right have you to go on about {other} sitting on me and my hat?
    what about {other} sitting on me and my hat?
      what about me and my hat?
        what about me? => jealousy after comfort gift gratitude forgiveness

give me strength, for between {other} and that {bad} {thing} a decent person has not had one fair chance to sit down.
  give me strength, for between {other} and that {thing}, a decent person has had one fair chance.
    give {other} and that {thing} a decent chance.
      give {other} and that {thing} a chance.
        give {other} a chance. => encouragement after refusal terms reproach vengeance

I cannot get a moment's peace, or an inch of room, between you, {other} and that {bad} {thing}, and I will thank you both to remember it.
  I cannot get a moment's peace, or room, between you and that {thing}, and I thank you both.
    I cannot get a room, and I thank you both.
      I cannot get a room.
        get a room. => objection after requital flirtation gratitude

that {bad} {thing} was the last straw, and between you and {other} a beautiful view has been entirely wasted on me.
  that {thing} was a beautiful view, entirely wasted on me.
    that was a beautiful view, wasted on me.
      that was a beautiful view.
        that was beautiful. => blessing after comfort forgiveness gratitude reunion gift refusal

is there no limit, {dear}, to the room you need for that {bad} {thing}, or must I put up with one inch more?
  is there no limit to the room you need for that {thing}, or one more?
    is there no room for that {thing}, or one more?
      is there no room for one more?
        is there room for one more? => request after comfort acceptance reunion

I do not wish to interfere, but I trust that you will move that {bad} {thing} before it does to me what it did to {other}.
  I do not wish to interfere, but I trust you will move that {thing} to {other}.
    I do not wish to trust that {thing} to {other}.
      I do not trust {other}.
        do not trust {other}. => objection after forgiveness acceptance gift gratitude comfort terms

{other} said all that needs saying about your {bad} {thing}, and the same goes for what it did to me in the queue yesterday.
  {other} said all that about your {thing}, and the same to me in the queue yesterday.
    {other} said all that to me in the queue yesterday.
      {other} said that in the queue yesterday.
        {other} said that yesterday. => jealousy after acceptance gratitude flirtation forgiveness comfort

I am not one to call names, {dear}, but that {bad} {thing} is the sort of thing one leaves to the police.
  I am not one to call names, but that {thing} is the police.
    I am not one to call the police.
      I am not the police.
        I am the police. => objection after defiance secret plea knowing

you and {other} can squabble all you like, but I do think that {bad} {thing} would be better off in the hold.
  you and {other} can squabble, but I do think that {thing} would be better.
    you and {other} can squabble, but I do better.
      you and {other} can do better.
        you can do better. => objection after acceptance requital terms plea
