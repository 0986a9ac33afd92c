# What the passengers have brought, and what it has done to everybody else. Each name is a
# singular noun. {harmed} has to work after both "I" and "I have". Every grievance calls the thing
# {vile}, which the next speaker takes up.

elbow
  harmed = licked | pinched
  handle = hold | squeeze
  grievances
    your {vile} elbow has been in my ribs {since}, and is now painfully close to my heart.
      your elbow has been in my heart.
    I am not here to be touched at both ends by your {vile} elbow.
      I am here to be touched by your elbow.
        I am touched.

tuba
  harmed = dented | flooded
  handle = play | polish
  grievances
    your {vile} tuba has played one note {since}, and it sounds like my {relative} being sick.
      your tuba sounds like my {relative}.
    I have lost a glove and all peace of mind inside your {vile} tuba.
      I have peace of mind inside your tuba.
        I have peace.

goose
  harmed = plucked | baptised
  handle = stroke | walk
  grievances
    your {vile} goose has been looking at me {since}, and not with respect.
      your goose has been looking at me with respect.
    your {vile} goose has eaten my ticket, and understands perfectly well that it has upset me.
      your goose has my ticket, and understands me.
        your goose understands me.

sandwich
  harmed = nibbled | licked
  handle = finish | taste
  grievances
    the egg in your {vile} sandwich has brought tears, and very nearly breakfast, to my eyes.
      your sandwich has brought tears to my eyes.
    I can smell nothing but your {vile} sandwich, which was evidently made in happier times.
      I can smell your sandwich, which was made in happier times.
        I can smell happier times.

cactus
  harmed = shaved | overwatered
  handle = water | hug
  grievances
    your {vile} cactus has left eleven spines in me, and made a deep impression on my thigh.
      your cactus has made a deep impression.
    I have become attached to your {vile} cactus by the seat of my trousers.
      I have become attached to your cactus.
        I have become your cactus.

umbrella
  harmed = punctured | pawned
  handle = share | twirl
  grievances
    your {vile} umbrella is dripping into my shoe, and there is no rain in space.
      your umbrella is dripping, and there is rain in space.
        there is rain in space.
    your {vile} umbrella has twice opened in my face, and very nearly put out my eyes.
      your umbrella has opened my eyes.

accordion
  harmed = punctured | ironed
  handle = squeeze | play
  grievances
    your {vile} accordion sighs whenever I breathe out, and I do not care for it.
      your accordion sighs whenever I breathe, and I care for it.
        your accordion sighs.
    I have been caught up in the folds of your {vile} accordion, and cannot face the music.
      I have been caught up in the music.

wedding cake
  harmed = licked | hollowed out
  handle = cut | taste
  grievances
    I have had the top tier of your {vile} wedding cake in my ear {since}.
      I have had the top tier of your wedding cake.
        I have had cake.
    the little bride on your {vile} wedding cake keeps poking me, and looks far from happy about it.
      the little bride keeps poking me, and looks happy about it.
        the bride looks happy.

beehive
  harmed = kicked | unionised
  handle = open | rattle
  grievances
    your {vile} beehive is leaking, and I have been stung in a place that I cannot name.
      I have been in a place that I cannot name.
    there are nine bees from your {vile} beehive living in my hat, and I am not their queen.
      there are nine bees in my hat, and I am their queen.
        I am their queen.

grandfather clock
  harmed = stopped | overwound
  handle = wind | climb inside
  grievances
    your {vile} grandfather clock has struck thirteen, and after that it has struck me.
      your grandfather has struck me.
    I have no room, no patience and no time for your {vile} grandfather clock.
      I have time for your grandfather.
        I have time.

canoe
  harmed = scuttled | renamed
  handle = paddle | varnish
  grievances
    every time your {vile} canoe turns round, I am swept off my feet and into the wall.
      every time, I am swept off my feet.
    I have been up against your {vile} canoe {since}, without room to swing a cat, let alone a paddle.
      I have been up your canoe without a paddle.
        I have a paddle.

cheese
  harmed = nibbled | grated
  handle = sniff | slice
  grievances
    your {vile} cheese is older than I am, and it is not getting any better behaved.
      your cheese is older than I am, and better behaved.
    your {vile} cheese has moved twice {since}, and is now coming for me.
      your cheese has moved, and is coming for me.
        your cheese has moved me.

parrot
  harmed = bribed | corrupted
  handle = interview | tickle
  grievances
    your {vile} parrot keeps repeating everything I say, as if it were not true.
      your parrot keeps repeating everything I say, as if it were true.
        your parrot keeps everything.
    your {vile} parrot has called me a name that my own {relative} never used.
      your parrot has called my {relative}.

moustache
  harmed = singed | trimmed
  handle = comb | twirl
  grievances
    both ends of your {vile} moustache are in other people's tea, and I am not remotely tickled.
      both ends of your moustache are in tea, and I am tickled.
        I am tickled.
    your {vile} moustache came aboard a full minute before you, and took my seat and my breath mints.
      your moustache came aboard, and took my breath.
