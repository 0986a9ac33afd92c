# Complaints from the passenger who has just been complained about. The last rung has to make
# sense as a response to every opener that has one of the landings listed with `after`.

I have told you a thousand times to move that {bad} {thing}, and yes, I do intend to go on about it for ever.
  I have told you a thousand times, and yes, I do intend to go on for ever.
    I have told you a thousand times: yes, I do intend to.
      a thousand times yes, I do.
        a thousand times yes. => acceptance after proposal invitation request
        I do. => acceptance after proposal
      I have told you: yes.
        yes. => acceptance after proposal invitation conspiracy request

I had thought that even you would never have the nerve to ask for more room, with that {bad} {thing} in your lap.
  I had thought that you would never have the nerve to ask for that {thing} in your lap.
    I thought that you would never have the nerve to ask.
      I thought you would never have to ask.
        I thought you would never ask. => acceptance after proposal invitation conspiracy request

why must I be lectured on manners by someone who will not even keep one {bad} {thing} under control, after all that I have put up with?
  why must I be lectured by someone who will not keep one {thing}, after all?
    why must I be someone who will not, after all?
      why must I not?
        why not? => acceptance after proposal invitation conspiracy request

nothing you say would make the slightest difference to me, and I shall be happier when that {bad} {thing} is in the hold.
  nothing you say would make the slightest difference to me; I shall be happier in the hold.
    nothing you say would make me happier in the hold.
      nothing you say would make me happier.
        nothing would make me happier. => acceptance after proposal invitation conspiracy request

there is no excuse for that {bad} {thing}, and I will thank you not to speak to me again until it is gone.
  there is no excuse for that {thing}, and I thank you; speak to me again.
    there is no excuse, and I thank you.
      no, thank you.
        no. => refusal after proposal invitation conspiracy request apology

I am not going to take that from a person who is practically married to one {bad} {thing}, and I shall be speaking to the steward.
  I am going to take a person who is practically married to the steward.
    I am a person who is practically married to the steward.
      I am practically married to the steward.
        I am married to the steward. => refusal after proposal love invitation conspiracy

I will not be spoken to in that tone in front of the whole car, least of all about my {mine}, by you and your {bad} {thing}.
  I will not be spoken to in that tone in front of my {mine} by your {thing}.
    I will not be spoken to in front of my {mine}.
      I will not, in front of my {mine}.
        not in front of my {mine}. => refusal after proposal love invitation conspiracy

do not ask for sympathy from me, {dear}, when I shall be finding bits of your {bad} {thing} in my hair again tomorrow.
  do not ask for sympathy from me; I shall be finding your {thing} again tomorrow.
    ask for sympathy from me again tomorrow.
      ask for me again tomorrow.
        ask me tomorrow. => terms after proposal invitation request conspiracy
    do not ask for sympathy from me again.
      do not ask for me again.
        do not ask me again. => refusal after proposal invitation request

it is only natural, if my {mine} is to be insulted, that I can ask how your {bad} {thing} was ever allowed to come too.
  it is only natural, if my {mine} is insulted, that I can ask your {thing} to come too.
    it is only natural if my {mine} can ask your {thing} to come.
      only if my {mine} can ask to come.
        only if my {mine} can come. => terms after proposal invitation conspiracy

what on earth is the matter with your {bad} {thing}, is there something living in it, and why is it making for me?
  what is the matter with your {thing}? is there something living in it for me?
    what is your {thing}? is there something in it for me?
      what? is there something in it for me?
        what is in it for me? => terms after proposal conspiracy request

I do not love being lectured, least of all by you, and your {bad} {thing} has gone a great deal too far.
  I love being lectured by you, and your {thing} has gone too far.
    I love being lectured by you and your {thing}, too.
      I love you and your {thing}, too.
        I love you too. => requital after love farewell threat

you may kiss goodbye to any apology from me, you {fool}, until that {bad} {thing} is out of my sight.
  you may kiss goodbye to me, you {fool}; that {thing} is out of sight.
    you may kiss me, you {fool}; that {thing} is out of sight.
      you may kiss me, you {fool}.
        kiss me, you {fool}. => requital after love proposal apology farewell

I dare you to say that about my {mine} again, while your {bad} {thing} is slowly working its way into my ear.
  I dare you to say that again while your {thing} is slowly working its way into my ear.
    I dare you to say that again, slowly, into my ear.
      say that again, slowly, into my ear.
        say that again, slowly. => flirtation after threat love compliment confession

it was you who took my seat, {dear}, with your {bad} {thing} and your sweet little ways, and not for the first time.
  it was you who took my seat with your sweet little ways, for the first time.
    it was you who took your sweet time.
      you took your sweet time.
        you took your time. => reproach after love proposal apology kinship

I shall never forgive the person who sold you that {bad} {thing}, and I shall not forget this day as long as I live.
  I shall never forgive the person who sold you, as long as I live.
    I shall never forgive you as long as I live.
      I shall forgive you as long as I live.
        I forgive you. => forgiveness after confession apology
      I shall never forgive you.
        never. => refusal after proposal invitation request

it does not surprise me that you see nothing the matter with your {bad} {thing}, but I want it moved, and I want it moved now.
  it does not surprise me that you see nothing the matter with your {thing}; I want it now.
    it does not surprise me that you matter now.
      it does not matter now.
        it does not matter. => forgiveness after confession apology
      it does surprise me that you matter.
        you matter. => comfort after loneliness

we have all had to make room for your {bad} {thing}, which I count among the great mistakes of the age.
  we have all had to make room for the great mistakes of the age.
    we have all had to make great mistakes.
      we all make great mistakes.
        we all make mistakes. => forgiveness after confession apology love kinship

I have always been told that you can be known by your luggage, and that {bad} {thing} speaks volumes, {dear}.
  I have always been told that you can be known by your {thing}, {dear}.
    I have always been known by your {thing}, {dear}.
      I have always been known, {dear}.
        I have always known, {dear}. => knowing after confession love kinship

I do not know who you think you are, with that {bad} {thing}, but everybody in this car is talking about it.
  I know who you think you are, but everybody in this car is talking about it.
    I know who you are; everybody is talking about it.
      I know; everybody is talking.
        I know. => knowing after confession love kinship compliment apology

I would never run down another passenger, {dear}, but if I were you I should burn that {bad} {thing} {now}.
  I would run down another passenger, {dear}, if I were you.
    I would run, {dear}, if I were you.
      I would run, {dear}.
        run. => vengeance after confession threat

you will find that I did not pay for a first class ticket in order to sit under this {bad} {thing}.
  you will find that I did pay for a first class ticket to sit under this {thing}.
    you will pay for a ticket to sit under this {thing}.
      you will pay for this {thing}.
        you will pay for this. => vengeance after confession

you are evidently under the impression that your {bad} {thing} is charming, when it is enough to get you placed under arrest.
  you are evidently under the impression that your {thing} is charming enough to get you placed under arrest.
    you are evidently charming enough to get placed under arrest.
      you are evidently under arrest.
        you are under arrest. => vengeance after confession threat conspiracy
      you are charming enough.
        you are enough. => comfort after loneliness apology

do not try my patience, for your {bad} {thing} has had all of it, and I dare say you are proud.
  do try my patience; your {thing} has had it, and I dare say you are proud.
    do try it; I dare say you are proud.
      try it. I dare you.
        try it. => defiance after threat
        I dare you. => defiance after threat conspiracy

my {mine} is a model of good conduct, whereas your {bad} {thing} should have been loaded with the freight, and people have pointed at you in the street.
  my {mine} is a model of your {thing}, loaded with freight, and people have pointed at you.
    my {mine} is loaded with freight, and people have pointed at you.
      my {mine} is loaded, and pointed at you.
        my {mine} is loaded. => defiance after threat request

I will not take lectures about my {mine} from you, so please spare your breath, and your {bad} {thing}, and me.
  I will take lectures about my {mine} from you, so please spare your {thing} and me.
    I will take my {mine} from you, so please spare me.
      take my {mine}; please spare me.
        take my {mine}. => gift after compliment request loneliness farewell
        please spare me. => plea after threat

it is not my {mine} that is the problem in this car, {dear}; the only {bad} {thing} here is yours, and you may keep it.
  it is my {mine} that is the problem in this car, {dear}; the {thing} is yours, and you may keep it.
    it is my {mine} that is the problem, and you may keep it.
      it is my {mine}, and you may keep it.
        keep it. => gift after compliment request
    it is my {mine} that is yours, and you may keep it.
      my {mine} is yours; keep it.
        my {mine} is yours. => gift after compliment request love

it is not for you to criticise my {mine}, and as for that {bad} {thing}, I have never seen anything like it before in my life.
  it is not for you to criticise my {mine}; I have never seen anything like it before.
    it is not my {mine}; I have never seen anything like it before.
      it is not my {mine}; I have never seen it before.
        it is not my {mine}. => secret after compliment request

it is a bit rich to be so full of complaints when you parade that {bad} {thing}, probably stolen, as if it were diamonds.
  it is a bit rich to be so full of complaints when you parade stolen diamonds.
    it is a bit rich to be so full of stolen diamonds.
      it is a bit full of stolen diamonds.
        it is full of diamonds. => secret after compliment request

nobody with a civil tongue in their face has ever said that sort of thing to me, and I will thank you to take your {bad} {thing} elsewhere.
  nobody with a face has ever said that to me, and I will thank you to take your {thing} elsewhere.
    nobody with a face has ever said that to me, and I thank you.
      nobody has ever said that to me. thank you.
        nobody has ever said that. => gratitude after compliment love
        thank you. => gratitude after compliment love apology threat

kindly hold your tongue, and then your {bad} {thing}, which is in my face and getting thoroughly out of hand.
  kindly hold your tongue, and then your {thing}, which is in my hand.
    kindly hold your tongue, and then my hand.
      hold your tongue and my hand.
        hold my hand. => comfort after fear loneliness

I am not going to stand here and be insulted by you, and I am not going anywhere near that {bad} {thing}.
  I am going to stand here and be insulted by you, and I am not going anywhere.
    I am going to stand here by you, and I am not going anywhere.
      I am here, and I am not going anywhere.
        I am here. => comfort after fear loneliness
      I am going to stand by you.
        I stand by you. => comfort after confession fear

you have no business bringing that {bad} {thing} in here, and still less pointing it at me, now or ever.
  you have no business in here, and still less pointing at me now.
    you have business in here, pointing at me now.
      you have me now.
        you have me. => comfort after fear loneliness

we are not going to be friends, {dear}, for your {bad} {thing} and my {mine} are not in the same class, nor even the same boat.
  we are going to be friends, for your {thing} and my {mine} are in the same boat.
    we are going to be friends in the same boat.
      we are going to be in the same boat.
        we are in the same boat. => comfort after fear loneliness
      we are going to be friends.
        we are friends. => comfort after loneliness apology

you have some nerve to complain, when your {bad} {thing} has been in my ear, my eye and my nose {since}.
  you have some nerve, when your {thing} has my ear, my eye and my nose.
    you have my ear, my eye and my nose.
      you have my ear and my nose.
        you have my nose. => reunion after kinship
        you have my ear. => terms after conspiracy

where on earth have you and that {bad} {thing} been brought up, and why must it spend all this journey ruining my life?
  where on earth have you and that {thing} been all this journey, ruining my life?
    where have you and that {thing} been all my life?
      where have you been all my life?
        where have you been? => reunion after kinship

I must insist that you stay on your own side with that {bad} {thing}, and have nothing more to do with me.
  I must insist that you stay on your own with that {thing}, and have more to do with me.
    I insist that you stay, and have more to do with me.
      stay with me.
        stay. => plea after farewell

do not take that tone with me, when it is I who have had to put up with your {bad} {thing}, and with you.
  take that tone with me; it is I who have had to put up with you.
    take me; it is I who have put up with you.
      take me up with you.
        take me with you. => plea after farewell
