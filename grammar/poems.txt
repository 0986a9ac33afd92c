# The child's poem has a title and four stanzas, and / ends a line. A stanza is only used if every
# word of it was dropped, so each part has plenty of choices.
# {subject} is somebody's possession, and is the same throughout. {anything} is any long word,
# whether or not the child knows it. {name} is always a name of one word, so it needs no @.

poems
  title
    to the {subject}
    for my {subject}
    the {adjective} {subject}
    on the {subject}
    {subject}, {adjective}
    the {subject} and the {person}
  opening
    there is a {noun} in the {place}. / it has been there since {day}.
    there is a {noun} / in the {place}.
    I have been to the {place}, / and it was {adjective}.
    before the {noun} / there was {stuff}.
    {adjective} {subject}, / you have no {person}.
    I am a {adjective} {noun}. / I have no {stuff}.
    in the {place} of my {person} / the {nouns} are {feeling}.
    this is the {noun}. / this is the {place}.
    my {person} had a {noun}. / it was {adjective}, like {stuff}.
    I have never been a {noun}, / but I have been {feeling}.
    the {subject} is {adjective}. / it has been {adjective} since {day}.
    I shall take my {noun} / to the {place}.
    your {noun} is {adjective}, / and I am {feeling}.
  middle
    the {noun} is {adjective}. / the {noun} is not.
    the {nouns} do not {verb}. / they have no {stuff}.
    who will {verb} with the {noun}? / not the {person}.
    {stuff} is a {noun} / in a {adjective} {place}.
    all my {nouns} are {adjective}, / and my {noun} is in the {place}.
    I put my {noun} in the {place} / and let it {verb}.
    no {noun}, no {noun}, / only {stuff}.
    you may have the {noun}. / I shall take the {stuff}.
    what is {stuff} / to a {noun}?
    one {noun} for the {person}, / one for the {place}.
    {name} had a {adjective} {noun} / and cannot say so.
    the {person} has {stuff}. / I have a {noun}.
    a {noun} cannot {verb}. / a {person} will not.
    I have your {noun}, / and you have my {stuff}.
    {adjective} {nouns}, / {adjective} {stuff}.
    it is {adjective} to be a {noun}.
    the {noun} is {feeling} / and has nobody to {verb} with.
    I have been {feeling} in the {place}, / like a {noun}.
    the {person} is in the {place} / with all the {nouns}.
  turn
    and the {person} said: / {verb}, {adjective} {noun}.
    but I have {stuff}, / and I am not {feeling}.
    I shall be a {noun} / when I am {feeling}.
    do not {verb}, {name}. / the {person} is here.
    if I were the {person} / I would {verb}.
    let the {nouns} {verb}. / let the {noun} be {adjective}.
    nobody told the {noun} / about {stuff}.
    I would like to {verb} / like a {noun}.
    even the {person} / has to {verb}.
    {name}, the {noun} is {feeling}. / go to it.
    you and I / have been {adjective} enough.
    I am not your {noun}. / I am {stuff}.
    {name} may be a {noun} / with {stuff} in it.
    I have {stuff} / for you.
  ending
    {verb}, my {subject}. / it is enough.
    nobody is a {noun} / for ever.
    I have been your {subject}.
    go home, {adjective} {subject}.
    we are all {nouns}.
    it was never the {subject}.
    and that is {stuff}.
    {verb} now, {subject}.
    the {subject} will {verb} / and so shall I.
    be {adjective}, {subject}. / be {adjective}.
    I am the {subject}.
    you are not the {subject}, / but you may {verb}.
    {subject}, I am here.
  # These stand in for any part when a small car hasn't dropped enough.
  last resort
    your {noun}, your {noun}.
    {adjective}, {adjective} {noun}.
    {noun} and {stuff}.
    I am {feeling}.
    {adjective} and {adjective}.
    to {verb}. / to {verb}.
    {verb}, {name}.
    {adjective} {subject}.
    {subject}.
    {stuff}.
    {person}?
    {adjective}.
    not you. / not I.
    you and I.
    I have to.
    and I? / and I?
    {noun}.
    {anything}.

# The words that the child knows. "a" is only put before a consonant, so none of these may be
# spelled like "hour" or "union".
vocabulary
  noun = word | ticket | seat | hat | coat | shoe | glove | face | heart | hand | ear
  noun = eye | nose | tongue | head | name | boat | horse | cat | egg | flower | ring | cable
  noun = wallet | armrest | paddle | list | statement | minute
  noun = journey | morning | birthday | dinner | nap | drink | dish | cry | smell | nerve | ox
  noun = turnip | crouton | footnote | sausage | petal | mammal | nuisance | excuse | apology
  noun = goose | tuba | elbow | sandwich | cactus | umbrella | accordion | cake | beehive | clock
  noun = canoe | cheese | parrot | moustache | inbox | job | party | quarrel | thigh | wall
  nouns = bees | pigs | sheep | ships | kings | critics | husbands | peaches | stars | cards | eyes
  nouns = tears | ribs | knees | spines | trousers | diamonds | mistakes | years | rooms | friends
  nouns = feelings | manners | tables | threats | doctorates | passengers | bills | acres | people
  nouns = commandments | regulations | brochures | lectures | families | heights | mints | feet
  place = sea | car | house | kitchen | street | park | hold | world | lift | elevator | lounge
  place = court | bar | land | future | air | Moon | Navy | Ministry | council | tea | rain | music
  stuff = patience | peace | hope | silence | sympathy | respect | justice | money | rain | tea
  stuff = breakfast | music | breath | time | water | pudding | luggage | wrath | shame | fate
  stuff = temptation | strength | truth | space | bandwidth | insolence | rudeness | posterity
  stuff = life | bedtime | damage | evidence | freight | power
  person = mother | father | aunt | uncle | grandmother | grandfather | steward | King | queen
  person = bride | child | Astronomer | Minister | solicitor | sailor | stranger | waiter | chef
  person = jury | fool | management | owner | observer | family | Almighty | leader | girl
  adjective = old | little | long | empty | full | lost | quiet | deep | wet | damp | good
  adjective = happy | beautiful | perfect | wrong | rich | sweet | hurt | sick
  adjective = dead | guilty | holy | patient | cross | proud | late | high | fine
  adjective = mild | strong | new | true | rude | short | important | pleasant | familiar | sane
  adjective = mutinous | barnacled | waterlogged | piratical | common | suburban | ghastly | vulgar
  adjective = unlawful | inadmissible | unrepentant | fallen | profane | lamentable | accursed
  adjective = anomalous | ill-defined | suboptimal | naughty | overtired | sticky | silly | nasty
  adjective = lukewarm | overcooked | reheated | haunted | doomed | cursed | unlucky | invalid
  adjective = unrecognised | incompatible | daft | mucky | southern | gormless | fancy | scurvy
  adjective = unseaworthy | unspeakable | alleged | ungodly | diabolical | villainous | derivative
  adjective = fallacious | unscientific | grubby | rancid | flabby | ill-omened | corrupted | manky
  feeling = alone | afraid | alive | gone | sorry | hurt | lost | happy | glad | old | cross | sick
  feeling = touched | moved | tickled | amused | upset | ruined | jostled | crowded | mistaken
  feeling = wrong | guilty | proud | patient | doomed | haunted | overtired | empty | stung
  verb = sleep | dance | fall | grow | swim | listen | breathe | speak | pray | suffer | complain
  verb = dream | wave | sit | stand | stay | talk | think | live | die | forget | remember | bite
  verb = run | leave | pretend | grovel | squabble | lean | go | stop | rest | call | eat | hope
  day = Tuesday | Monday | breakfast | birth | morning | dinner | bedtime | milking | luncheon
