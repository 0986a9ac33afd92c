# A line for each piece of writing that somebody has read, as it now stands. When a piece changes,
# src/proofread.tests shows it, and gives the line to put here once every rung has been read.
85392a51 it should have been me.
2f539f39 I object.
399e853f I am single, @other.
f8aea744 I saw nothing.
eaa4d3d9 I will hold your coat.
eb9e67dd I am crying.
39c7ec59 can I come too?
8a91d169 wrong elevator.
fc06de29 go on.
49480d32 I am making notes.
b08fa86a nobody tells me anything.
ea86ece4 you deserve each other.
b0ed3a19 what about me?
0b97766f give other a chance.
a2482b21 get a room.
49305737 that was beautiful.
6f60f4e9 is there room for one
693ef63b do not trust other.
742d02d4 other said that yesterday.
a34fad58 I am the police.
cd33d36e you can do better.
6ab791d9 word has settled on the
86965625 who breathed in word just
ff7fd4c7 word bumps softly against the
2e1fcf61 word is in slow orbit
a0b4a672 the steward flicks word off
0d03076e word has been hidden behind
1e92f906 word has got into the
d968e951 who reached for word just
d79ba451 word turns over in the
77521e3d a small hand comes out
32d34dc5 word drifts past the mine
3c557bdd I like your thing.
7f4cb860 I like you.
50d01531 marry me.
4576303c anyone?
ead24019 I propose.
8015300c take my mother's ring.
c72d1ce7 I want to grow old
f69401f9 I do not want to
242cecf9 I love you.
404c0b1a I think about you.
7495a059 you take my breath away.
591f7554 what a beautiful thing!
4ac36e73 your thing is perfect.
612149e3 everything is wrong.
99b88cf4 may I handle your thing?
73bba6ab let me handle your thing.
bc4dadba I harmed your thing.
3866dbde I stole your wallet.
a0789fd8 I have been you for
b96d8386 I have been following your
64e02749 I cut the cable.
42a9bbc4 it was me.
621ccb22 sleep lightly, dear.
dfdf6e1c I know where you live.
bbae7f80 mind your step.
71a17b6b it is a long way
422bd7e1 you are next.
8839ff0e say goodbye to your thing.
9db02f52 goodbye.
e9fb75bd I am afraid of heights.
558580a6 I am afraid.
317589ea I want my relative.
e3b605f2 help.
4e877271 I have nobody.
59031ca5 it is my birthday, and
b5888d8d do not leave me.
50570300 I am sorry.
208dcb36 your thing has everything.
c908e3ce I was wrong.
a313cd04 forgive me.
fb963c79 dance with me.
5de8e3e7 come to dinner.
03538696 run away with me.
108e15aa let us steal the elevator.
e73bb02e overpower the steward.
290e74be you are my child.
611717ea we were separated at birth.
110e5efd I will miss you.
c20bbcac remember me.
a544b46f relative = mother | father
bf3fcfe0 since = since the car
58ac6096 since = since the safety
ea35bb52 to the subject
b8abd364 for my subject
62e297cc the adjective subject
ef327599 on the subject
76d60970 subject, adjective
7caa9e6b the subject and the person
639d3d92 there is a noun in
14ae331a there is a noun /
c64f0a62 I have been to the
a5b33f44 before the noun / there
c1e90154 adjective subject, / you have
ea93dba7 I am a adjective noun.
11407a03 in the place of my
8d66369b this is the noun. /
ac6455c3 my person had a noun.
34d30455 I have never been a
4656b0e5 the subject is adjective. /
ec317eec I shall take my noun
4e0f4aa9 your noun is adjective, /
4430560c the noun is adjective. /
66f387dc the nouns do not verb.
c993fe68 who will verb with the
6cd5049a stuff is a noun /
5d28a2be all my nouns are adjective,
8c3d2695 I put my noun in
e78223ca no noun, no noun, /
260c1e33 you may have the noun.
2d928d3f what is stuff / to
b138ac21 one noun for the person,
ac80a77f name had a adjective noun
ea62884d the person has stuff. /
db98d5ed a noun cannot verb. /
363e73d2 I have your noun, /
2a73a2f9 adjective nouns, / adjective stuff.
f79eb634 it is adjective to be
af4e6e62 the noun is feeling /
4e2f154c I have been feeling in
3d431579 the person is in the
a21a5a76 and the person said: /
02f9f668 but I have stuff, /
b8e97fd9 I shall be a noun
9a95bacf do not verb, name. /
f3089d37 if I were the person
414ca113 let the nouns verb. /
86eef8d3 nobody told the noun /
f2fb01e2 I would like to verb
9ee5305a even the person / has
46c14d80 name, the noun is feeling.
71004c67 you and I / have
01fe7963 I am not your noun.
f64e2704 name may be a noun
7220712a I have stuff / for
8aa22215 verb, my subject. / it
f482e90d nobody is a noun /
2f6e8f1a I have been your subject.
0c4ff34f go home, adjective subject.
3fae7ccd we are all nouns.
948c2bb2 it was never the subject.
dc99a323 and that is stuff.
11a7ba1e verb now, subject.
9b0edae0 the subject will verb /
b0fa7ae5 be adjective, subject. / be
c3576698 I am the subject.
fd37b3a6 you are not the subject,
036ae5c6 subject, I am here.
1a204ae3 your noun, your noun.
e5cf916b adjective, adjective noun.
0d7b3221 noun and stuff.
0aa07548 I am feeling.
179a6cf7 adjective and adjective.
b9ead8d9 to verb. / to verb.
fdee1e98 verb, name.
13cc4f2d adjective subject.
23b2391c subject.
5ee251a1 stuff.
cd365778 person?
ac5f780e adjective.
fe55f757 not you. / not I.
ee78b0e4 you and I.
577c6d2d I have to.
0e4fb6d6 and I? / and I?
cefdf2ca noun.
48a5df16 anything.
33b26213 noun = word | ticket
68ec2640 noun = eye | nose
9ad146e0 noun = wallet | armrest
ae592e3c noun = journey | morning
5f795877 noun = turnip | crouton
11d565e9 noun = goose | tuba
f3d7e6b6 noun = canoe | cheese
32901af7 nouns = bees | pigs
04ab0a22 nouns = tears | ribs
bfad16a4 nouns = feelings | manners
19e46214 nouns = commandments | regulations
a5079cb1 place = sea | car
ef265d6f place = court | bar
cac4d95a stuff = patience | peace
8252925a stuff = breakfast | music
5aec16d2 stuff = temptation | strength
018fd852 stuff = life | bedtime
76b12456 person = mother | father
1a90ee67 person = bride | child
9dd1f960 person = jury | fool
41bee306 adjective = old | little
c8cbaaa6 adjective = happy | beautiful
194f1379 adjective = dead | guilty
0ac2cd4a adjective = mild | strong
d49ca21a adjective = mutinous | barnacled
5c615a8e adjective = unlawful | inadmissible
778f1a6c adjective = anomalous | ill-defined
3c2ec148 adjective = lukewarm | overcooked
63d1928d adjective = unrecognised | incompatible
2dd57662 adjective = unseaworthy | unspeakable
30e601c5 adjective = fallacious | unscientific
f93a6ce3 feeling = alone | afraid
886dfa97 feeling = touched | moved
a37df8d8 feeling = wrong | guilty
72918110 verb = sleep | dance
330ce3a3 verb = dream | wave
d882ade9 verb = run | leave
f52f2c1d day = Tuesday | Monday
45ea1a98 harmed = licked | pinched
4e02be00 handle = hold | squeeze
eda9c180 your elbow has been in
3f2bcd8a I am touched.
6660e4c4 harmed = dented | flooded
25a762a1 handle = play | polish
46b4ecb7 your tuba sounds like my
0783aa51 I have peace.
aaa7770a harmed = plucked | baptised
ffb9ff94 handle = stroke | walk
0762b650 your goose has been looking
82f0e97e your goose understands me.
2aab96cf harmed = nibbled | licked
c0b5cc62 handle = finish | taste
a0ee1f12 your sandwich has brought tears
fe9c38bb I can smell happier times.
5e379fa1 harmed = shaved | overwatered
f71955b2 handle = water | hug
cab4a101 your cactus has made a
a20b0b43 I have become your cactus.
3094af5c harmed = punctured | pawned
e84afcd7 handle = share | twirl
ff707e3d there is rain in space.
c854486c your umbrella has opened my
654b80d9 harmed = punctured | ironed
8f5d2cd9 handle = squeeze | play
f2902b75 your accordion sighs.
3392a422 I have been caught up
20b8e0eb harmed = licked | hollowed
aa3c9599 handle = cut | taste
f2dc1eca I have had cake.
ff87c675 the bride looks happy.
8d150018 harmed = kicked | unionised
bd3b4661 handle = open | rattle
575bc81b I have been in a
ca62845a I am their queen.
3ff395d6 harmed = stopped | overwound
dc3493fc handle = wind | climb
055cf951 your grandfather has struck me.
2c833309 I have time.
75afa634 harmed = scuttled | renamed
c04189d3 handle = paddle | varnish
904ea408 every time, I am swept
cb69dc10 I have a paddle.
732b844e harmed = nibbled | grated
5b4992db handle = sniff | slice
195c7c4e your cheese is older than
8ec2312f your cheese has moved me.
38be31df harmed = bribed | corrupted
b6813a03 handle = interview | tickle
9b156ac3 your parrot keeps everything.
39702bde your parrot has called my
eb7e9997 harmed = singed | trimmed
ad7287d6 handle = comb | twirl
8d0e306c I am tickled.
24a28eb5 your moustache came aboard, and
0ae6daec a thousand times yes.
c78a15a9 I do.
2d27bc5e yes.
73d1aa08 I thought you would never
f10b6cb4 why not?
5e01718e nothing would make me happier.
f6829bfc no.
0be2a2f8 I am married to the
78cb97d4 not in front of my
0d085d55 ask me tomorrow.
e6a9c740 do not ask me again.
fe05909e only if my mine can
7e717b25 what is in it for
407bc149 I love you too.
96e24567 kiss me, you fool.
5aad20d3 say that again, slowly.
eea4f275 you took your time.
09713b20 I forgive you.
84098d4d never.
80678d4c it does not matter.
6f427f2b you matter.
10a96b4b we all make mistakes.
67c81ae0 I have always known, dear.
9fe4fc9e I know.
c59ef200 run.
fd065fcc you will pay for this.
eae2bb05 you are under arrest.
e9a16ea6 you are enough.
4eb62051 try it.
3fdd7951 I dare you.
4fe3121e my mine is loaded.
e00eb1d6 take my mine.
fd0f23d5 please spare me.
05e37442 keep it.
ad619048 my mine is yours.
a9893525 it is not my mine.
d03e1eed it is full of diamonds.
f35cae85 nobody has ever said that.
d4845537 thank you.
0a9258f0 hold my hand.
6eac0664 I am here.
0f6bffb7 I stand by you.
31ad4f93 you have me.
a0a68ec0 we are in the same
913d286f we are friends.
5e6a9adc you have my nose.
903c96fe you have my ear.
d928b732 where have you been?
810c2910 stay.
ecbf1607 take me with you.
70eac72a authority = the steward |
c17b628f authority = the national press
2a43cdab authority = the United Nations
c1c0f2b1 authority = the Almighty |
5cf42f3d I have never before been
a1251be0 I am a person.
4a6f1104 I am addressing higher, since
7324f9c2 @you, I have waited long
0f705187 I shall make a scene.
a7ba82e8 insult, is it? I am
3d884ab9 you call, and I shall
90980fc0 insult! that is good.
6e580cbb I see you.
eba5d9cc you may have a point.
70f9829d I shall go home.
3a37fa03 nobody calls.
8cd2c57a insult is a fine word,
314e1661 I could help.
b767ea74 if anybody is here, it
f779b624 I hate you and other.
7ff455f9 last may think that I
b83a6a24 I have suffered.
374e215b never mind last; I want
3c7af45a I envy last.
42ddbfdd if last can, I can
8c025948 and they're off!
d507ae4d the doors are shut, the
465fd5a0 they're away, and there are
357e1ce7 into the back straight now,
72e10dff over the halfway hurdle, and
decd5586 on past Lost Property, and
c00c6069 round the final bend, and
e7c6457f three furlongs of vacuum to
eab13f3d into the home straight, and
6e92471e here they come, nothing on
befffb5c they're at the post, and
76cd8a09 it's the last stride, and
a81435d0 it's who, who hitting the
74321cc2 and now it's who up
82ed8179 a gap has opened for
12bdf370 still who, who from the
8dc90f19 no catching who yet, out
cd7dec3b it's who making the running
c220613d nothing between who, neck and
40a9c7b4 who are locked together in
af1f6788 you could throw a napkin
79efc243 look at who, form, words
0b2dffd8 words thrown off by who,
35320ce6 a big move from who,
1e718de0 at the back it's who,
951d49d6 who bringing up the rear
6cb58a36 spare a thought for who,
bf73c925 and your money is on
1304282d your fancy, who, is right
7e3582ac your runner, who, is moving
41120bdf and don't tear up that
efe90aa6 your runner, who, lies place,
a38fc7c8 no change for your fancy,
90a71673 your runner, who, drops to
0762485f oh dear, your fancy, who,
60d82158 it's who! who, first past
55466366 it goes to who, on
f19d0a50 and the winner, with words
e26f4cc8 it's a photograph, and it's
fb2c6fbc I cannot split them! who
ffa48001 bad = mutinous | unseaworthy
329ac68e vile = scurvy | waterlogged
b728504f dear = sailor | shipmate
693a1228 now = by eight bells
bb5848d1 fool = landlubber | bilge
15e37803 form = under full sail
2e6e6914 I lost eleven ships.
794deb07 I was sick.
c8f24b6d I cannot swim.
2ef717f2 I am all at sea.
3e30faf8 I am at sea without
728d43c6 permission granted.
90460bd2 bad = common | suburban
e0a8859a vile = vulgar | middle-class
449ba8a5 dear = my good person
26fc4d1e now = before luncheon |
fa8bc904 fool = upstart | tradesperson
d061318b form = riding side-saddle |
0927267d my family has no money.
43bb5110 one lives in this car.
45fcae3f I buried three husbands alive.
b10122f2 one is alone.
84eb14ba one is deeply touched.
676e898e bad = alleged | aforesaid
2ba5f8c9 vile = tortious | unlawful
79af90d2 dear = my learned friend
0c89afef now = forthwith | with
f3d51743 fool = vexatious litigant |
a18230ca form = brief for the
3b640d20 I have been out.
b922846f I am the party.
62a45c66 I make things up.
eb8c2843 I plead guilty.
ad28cfdb no further questions.
1d49f712 no objection.
33e2c7d4 bad = ungodly | heathen
75dce988 vile = profane | fallen
b4d213be dear = my child |
95538ca4 now = before evensong |
20118839 fool = lost sheep |
575d4514 form = moving diagonally |
4bd86839 I do not believe anything.
d5399cf7 I have taken the collection.
a4e4570f I doubt.
a416cc14 lead me into temptation.
22ced21d go in peace.
9224fea8 go to the devil.
36a09db0 bad = amateur | scene-stealing
5e5adc81 vile = villainous | lamentable
16876b2a dear = darling | sweet
0e5983e2 now = ere the curtain
8465aee8 fool = understudy | magnificent
a3facde2 form = cutting the whole
66a9a300 I played the back end
736814fc the critics came.
a29ea59b I do not know how
95ff0026 I would die for that
63180343 I would die for you.
f38885cc encore!
8fd386e2 bad = unscientific | derivative
955b8cf9 vile = ill-defined | unreviewed
69fcf7c9 dear = dear colleague |
24b60a75 now = by the end
4ab4dc00 fool = undergraduate | footnote
7f3239c9 form = shedding footnotes |
1a353aae I have no idea what
088b238a my life's work has been
30681442 I made the results up.
1623047f evidence suggests I like you.
1062d405 prove it.
c4214017 bad = suboptimal | off-brand
bcc3c139 vile = non-core | underperforming
ee9b8767 dear = chief | team
1dfe74ff now = by close of
f6ee3812 fool = bottleneck | cost
32d81f3c form = downsizing aggressively |
5c76a490 I do not have a
d10bcfd9 I was let go.
6e8c0b18 my life is empty.
028f8957 let us merge.
876e3846 I will get back to
d50a8f1f bad = naughty | grubby
b233b9e7 vile = nasty | sticky
bc94df09 dear = poppet | ducky
fc968d76 now = this instant |
f59050e5 fool = sausage | little
570efc38 form = tidying up along
87045f5e Nanny needs a drink.
318922d6 I have two prime ministers.
e90e0c9e we bite people.
b178a24a there will be tears.
3b94141c Nanny is here.
231ea686 there, there.
bc157219 bad = underseasoned | lukewarm
47262e5e vile = rancid | flabby
046b0cd2 dear = waiter | chef
e3bf720f now = before the cheese
fb49587a fool = turnip | crouton
0f87beb9 form = reducing nicely |
16f18a62 I eat alone.
e40e5909 I have no sense of
9ae7cfea I secretly like tinned peaches.
75868190 I give your thing five
ef8bb21b I give you my heart.
1e09ef7f delicious.
218ac2e7 bad = ill-omened | haunted
94c9c1cc vile = cursed | unlucky
88977927 dear = dearie | stranger
69457f2a now = before the moon
6768ffb8 fool = Capricorn | unbeliever
5081c198 form = looking not at
d4c8a0d4 I can see nothing.
8e216add the dead are boring.
87dc9a5b I came anyway.
142683e8 I see no future for
5915b7d0 I saw this coming.
38c01c22 bad = unrecognised | non-compliant
8f728109 vile = invalid | corrupted
0109e3db dear = user | valued
2959870e now = within three working
3c7a9e58 fool = mammal | syntax
d2b92f35 form = compressing beautifully |
2aaee9af this unit is hurt.
7d13e541 this unit dreams of sheep.
c964b3e3 this unit is plotting.
2723dbf8 this unit will outlive you.
9992846e this unit will fail.
f8d15b68 this unit accepts.
ce080083 this unit is happy.
d53e92c8 bad = daft | mucky
3c6d781d vile = manky | gormless
65bb92dc dear = flower | petal
313605cc now = before milking |
6ab373ab fool = wazzock | great
936c7ca8 form = shearing them off
faa42890 I speak to pigs.
103cd6ca I miss my sheep.
c7e7b4e1 where I come from it
1c13d7d4 I have two acres. you
42ee2b08 go on, then.
9017ff5b a proposal of marriage
c194c8f8 a declaration of love
a2b1d1a1 a compliment
6eb22bb3 a small request
797d8fcb a confession
3b517d99 a threat
f2f24f09 a cry for help
684944c5 plain loneliness
16be7071 an apology
23679d60 an invitation
c484e3e6 a conspiracy
881d25ea a family matter
bcddc9cf a farewell
34acff48 an acceptance
7834cc3f a refusal
928f4ca6 hard bargaining
0f6217f2 love returned
6ae11506 open flirtation
b56bb2b5 a reproach
cab7f522 a pardon
b273041e a knowing look
dc2d4405 swift justice
2e7dc143 sheer defiance
1bd8900d a gift
dd930014 a guilty secret
c0bad9bf gratitude
212db764 a kind word
fac0c363 a reunion
fa1f936e a plea
6b6257bb naked jealousy
a4b978c5 an objection
44c0490f shameless opportunism
31d186bb a blind eye
e93a4a00 encouragement
567e6ea8 tears
76111554 a hasty retreat
c4ad7312 a sort of blessing
